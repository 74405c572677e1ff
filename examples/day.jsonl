{"at":"2027-03-01T08:00:00Z","type":"on_duty","staff":"ann","until":"2027-03-01T20:00:00Z"}
{"at":"2027-03-01T08:00:00Z","type":"on_duty","staff":"bo","until":"2027-03-01T20:00:00Z"}
{"at":"2027-03-01T08:00:00Z","type":"on_duty","staff":"cy","until":"2027-03-01T16:00:00Z"}
{"at":"2027-03-01T08:00:00Z","type":"errand","id":"linen-101","room":"101","task":"linen","skill":"aide","noise":"quiet","by":"2027-03-01T12:00:00Z"}
{"at":"2027-03-01T08:10:00Z","type":"errand","id":"water-101","room":"101","task":"water","skill":"aide","noise":"quiet","from":"2027-03-01T09:00:00Z","by":"2027-03-01T11:00:00Z"}
{"at":"2027-03-01T08:20:00Z","type":"errand","id":"linen-102","room":"102","task":"linen","skill":"aide","noise":"quiet","by":"2027-03-01T16:00:00Z"}
{"at":"2027-03-01T08:30:00Z","type":"errand","id":"trash-103","room":"103","task":"trash","skill":"cleaning","noise":"quiet","by":"2027-03-01T17:00:00Z"}
{"at":"2027-03-01T09:00:00Z","type":"errand","id":"trash-101","room":"101","task":"trash","skill":"cleaning","noise":"quiet","by":"2027-03-01T18:00:00Z"}
{"at":"2027-03-01T09:15:00Z","type":"errand","id":"rail-102","room":"102","task":"repair the bed rail","skill":"repair","noise":"noisy","by":"2027-03-01T14:30:00Z","minutes":15}
{"at":"2027-03-01T09:30:00Z","type":"errand","id":"water-103","room":"103","task":"water","skill":"aide","noise":"quiet","by":"2027-03-01T14:00:00Z"}
{"at":"2027-03-01T11:20:00Z","type":"errand","id":"spill-103","room":"103","task":"mop a spill","skill":"cleaning","noise":"quiet","by":"2027-03-01T11:45:00Z","urgent":true}
{"at":"2027-03-01T16:30:00Z","type":"errand","id":"lamp-101","room":"101","task":"change a bulb","skill":"repair","noise":"quiet","by":"2027-03-01T18:00:00Z"}
