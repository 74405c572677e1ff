{"at":"2027-03-01T08:00:00Z","type":"rota","until":"2027-03-01T23:00:00Z","shifts":[{"staff":"ann","from":"2027-03-01T08:00:00Z","until":"2027-03-01T15:00:00Z"},{"staff":"bo","from":"2027-03-01T15:00:00Z","until":"2027-03-01T23:00:00Z"}]}
{"at":"2027-03-01T08:00:00Z","type":"on_duty","staff":"ann"}
{"at":"2027-03-01T08:00:00Z","type":"errand","id":"linen","room":"101","task":"linen","skill":"aide","noise":"quiet","by":"2027-03-01T18:00:00Z"}
{"at":"2027-03-01T08:00:00Z","type":"errand","id":"water","room":"101","task":"water","skill":"aide","noise":"quiet","from":"2027-03-01T16:00:00Z","by":"2027-03-01T18:00:00Z"}
{"at":"2027-03-01T14:50:00Z","type":"on_duty","staff":"bo"}
