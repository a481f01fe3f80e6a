import server/scenarios
import ./fake_printers { Printers }

with scenarios, Printers = fake_printers.room()

fn with_link(story: fn(edit Link)) {
  scenarios.run(() => 0, autostart: false, beside: fake_printers.serve, () => {
    _ = tasks.sleep(1s)
    var link = connect("127.0.0.1", 9101) catch e { panic("the printer {e.words}") }
    story(edit link)
  })
}

fn numbered(count: Size) -> List<Row> {
  List.filled_by(count, at => Row { text: "row {at}".bytes })
}

fn Link.fault_from_print(edit self, count: Size) -> Fault? {
  @print(numbered(count)) catch fault { return fault }
  none
}

test "a slip of any length prints whole" {
  count = each(1, 24, 25, 1000)
  with_link(link => {
    expect link.fault_from_print(count) is none
    expect Printers.papers_so_far() is [only] and only.is_whole and only.rows.size == count
  })
}

test "each trouble is named" {
  troubles: List<(fake_printers.Trouble, Fault)> = [
    (:runs_out(3), :out_of_paper),
    (:jams, :jammed),
    (:cover_opens, :cover_open),
    (:unplugged, :silent),
    (:switched_off, :disconnected),
    (:never_confirms, :unconfirmed),
  ]

  (trouble, fault) = troubles[each(0..6)]
  with_link(link => {
    Printers.set_trouble(:grill, trouble)
    expect link.fault_from_print(5) == fault
  })
}

test "the rest of a slip doesn't come out with the new roll" {
  with_link(link => {
    Printers.set_trouble(:grill, :runs_out(2))
    expect link.fault_from_print(5) == :out_of_paper
    link.clear() catch e { panic("the printer {e.words}") }
    Printers.set_trouble(:grill, none)
    _ = tasks.sleep(1s)
    expect Printers.papers_so_far().map(each => each.text()) == ["row 0 row 1"]
  })
}
