// What the routine planner suggests. Nothing is booked until it's offered.
import ./span { Span }

// The errands that one person would do, in order.
pub data Share { staff: Text, errands: List<Text> }

// A new visit, or more work for the booked visit with this id.
pub data Proposal { visit: Int?, room: Text, span: Span, shares: List<Share> }
