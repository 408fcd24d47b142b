import ./rules/fixtures { Edit, FewIds, edited_plan, ferry, hill, next_one_off, small_plan, van }
import ./rules/issue { Issue }
import ./rules/stop { Stop }
import ./rules/subscription { Subscription }

test "a file reads back as it was saved" (
  days: List<(Edit, FewIds, Issue)>,
  person: Stop,
  subscription: Subscription,
) {
  var log = CallLog(small_plan()), plan = small_plan(), edits = List<Edit>()
  for (change, id, issue) in days {
    edits.push(change)
    plan = edited_plan(edits)
    plan.edit_stop(hill, Stop { ..person, kind: :round, name: "Hill" })
    plan.subscribe(Subscription { ..subscription, reader: "Ada", round: hill }.renewed(issue))
    log.note_people(plan)
    log.tell(id, plan, issue)
  }

  backup = Backup { plan, log, next_id: 12 }
  opened = read_backup(backup.file_text())
  expect opened == backup and opened?.plan.stops.keys() == plan.stops.keys()
}

test "a file that has been edited to break a rule isn't read" {
  text = Backup { plan: small_plan(), log: CallLog(small_plan()), next_id: 8 }.file_text()
  (good, bad) = each(
    (`{"from":0,"to":1}`, `{"from":2,"to":1}`),
    (`{"from":0,"to":1}`, `{"from":0,"to":1},{"from":3,"to":1}`),
    (`{"from":0,"to":1}`, `{"from":7,"to":1}`),
    (`{"from":0,"to":1}`, `{"from":99,"to":1}`),
    (`"kind":"printer"`, `"kind":"van"`),
    (`"kind":"van"`, `"kind":"printer"`),
    (`[1,{"kind"`, `[1,{"kind":"van","name":"Bus"}],[1,{"kind"`),
    (`"name":"Van"`, `"name":"Ferry"`),
    (`"name":"Van"`, `"name":""`),
    (`"Reader 1"`, `""`),
    (`"round":4`, `"round":1`),
    (`"first":40`, `"first":61`),
    (`"last":60}`, `"last":60,"earlier":[{"first":1,"last":40}]}`),
    (`"phone"`, `"phome"`),
    (`"copies":63`, `"copies":-63`),
    (`[0,"Press"]`, `[99,"Press"]`),
    (`"next_id":8`, `"next_id":7`),
  )
  expect read_backup(text) is not none and read_backup(text.replace(good, bad)) is none
}

test "a file whose one-offs have been edited to break a rule isn't read" {
  var plan = small_plan()
  plan.add_one_off(next_one_off(plan, 50, :absence, van, ferry))
  plan.add_one_off(next_one_off(plan, 50, :link, hill, none))
  text = Backup { plan, log: CallLog(small_plan()), next_id: 8 }.file_text()
  (good, bad) = each(
    (`"stop":1,`, `"stop":0,`),
    (`"stop":1,`, `"stop":5,`),
    (`"stop":4}`, `"stop":99}`),
    (`"stop":4}`, `"stop":1}`),
    (`"helper":3`, `"helper":5`),
    (`"helper":3`, `"helper":8`),
    (`"number":2`, `"number":1`),
    (`"issue":50`, `"issue":0`),
  )
  expect read_backup(text)?.plan == plan and read_backup(text.replace(good, bad)) is none
}
