import ./helpers { define }

fn watched(messages: [Text]) -> Watch {
  var watch = Watch.new()
  for index, text in messages { _ = watch.hear(index + 1, helpers.message(text)) }
  watch
}

type Number = u32 where 1 <= it <= 2

table Layout | ids: Str {
  first      | "7 8"
  swapped    | "8 7"
  replaced   | "7 9"
  longer     | "7 8 9"
  deleted    | ""
}

table Response | sml: Str {
  acceptance   | "S2F34 # <B 0>."
  refusal      | "S2F34 # <B 3>."
  abort        | "S2F0 # ."
}

// A Number is a transaction's or a report's.
type Turn = ask(Number, entries: List<(Number, Layout)>) | answer(Number, Response) | report(Number)

// The model tries each waiting request on a copy of the setup, and names it by its turn. All the
// messages are on one line, and their numbers come round again.
fn expect_doubted_as_modeled(turns: [Turn]) {
  var watch = watched([define("1: 7 8, 2: 7 8"), "S2F34 <B 0>."])
  var waiting = Map<Number, (Int, Change)>(), raised = List<(Int, Int)>()
  for now, turn in turns {
    match turn {
      :ask(number, entries) => if not waiting.has(number) {
        written = entries.map(((report, layout)) => "{report}: {layout.ids}").join(",")
        message = helpers.message(define(written, "#{number}"))
        _ = watch.hear(1, message)
        waiting[number] = (now, helpers.change(message))
      }
      :answer(number, response) => if waiting.swap_remove(number) is some((asked, _)) {
        _ = watch.hear(1, helpers.message(response.sml.replace("#", "#{number}")))
        if response != :acceptance { raised.retain(((_, cause)) => cause != asked) }
      }
      :report(number) => {
        report = ReportId(number)
        used = watch.history.setup.reports.get(report) else continue
        watch.see(now, "R", [report])
        for _, (asked, change) in waiting {
          var tried = copy watch.history.setup
          tried.apply(change)
          new = tried.reports.get(report) else continue
          if new.size == used.size and new != used { raised.push((now, asked)) }
        }
      }
    }

    expect watch.in_doubt().map(seen => seen.line) == Set.of(raised.map(doubt => doubt.0)).keys()
  }
}

test "reports are doubted as in the model, whatever is asked and answered" (turns: [Turn; 40]) {
  expect_doubted_as_modeled(turns)
}

test "only an S2F33's last entry for a report can put it in doubt" {
  expect_doubted_as_modeled([:ask(1, [(1, each(Layout.all)), (1, each(Layout.all))]), :report(1)])
}

test "a doubt outlasts an unclear reply, and the refusal of something else" {
  var watch = watched([define("1: 7 8"), "S2F34 <B 0>.", define("1: 8 7"), "S2F41 W ."])
  watch.see(5, "R", [ReportId(1)])
  reply = each("S2F34 <U1 3>.", "S2F0 .", "S2F0 #9 .", "S2F34 #9 <B 3>.", "S2F36 <B 3>.", "S9F7 .")
  _ = watch.hear(6, helpers.message(reply)) catch _ { none }
  expect watch.in_doubt().map(seen => seen.line) == [5]
}
