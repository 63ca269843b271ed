import tasks
import ./helpers { day, done, recorded, tip }
import ./schedule { Slot }

fn calendar(tips: List<(Name, Request)>, slots: List<Slot> = [], today: Int = 0) -> Calendar {
  Calendar.new(Map.of_pairs(tips), recorded(slots), day(today))
}

test "maize doesn't overwrite cassava" {
  made = calendar([("cassava", tip("A", 0, 7)), ("maize", tip("B", 0, 7))])
  expect made.plan.schedule.slots == [:planned("A"), :planned("B")] and made.omitted.is_empty()
}

test "a farmer with no tips gets no calls" {
  expect calendar([], [:made("A"), :planned("B")], today: 1).plan.schedule.slots == [:made("A")]
}

test "each tip that's left out has its reason" {
  made = calendar(
    [
      ("before the first call", tip("A", -20, -1)),
      ("between calls", tip("A", 8, 13)),
      ("missed", tip("A", 0, 6)),
      ("follows missed", tip("B", 7, 70, ["missed"])),
      ("follows another crop", tip("B", 7, 70, ["rice"])),
      ("winner", tip("C", 14, 14)),
      ("loser", tip("D", 14, 20)),
      ("follows too soon", tip("C", 14, 14, ["winner"])),
    ],
    [:planned("A")],
    today: 1,
  )

  expect made.omitted.into_list() == [
    ("before the first call", :no_call_day),
    ("between calls", :no_call_day),
    ("missed", :too_late),
    ("follows missed", :needs("missed")),
    ("follows another crop", :needs("rice")),
    ("loser", :crowded([2])),
    ("follows too soon", :needs("winner")),
  ]
}

test "a tip that was heard in its window isn't repeated, and one that was missed is" {
  made = calendar(
    [("heard", tip("A", 0, 21)), ("missed", tip("B", 0, 21))],
    [:made("A"), :planned("B")],
    today: 8,
  )

  expect made.plan.schedule.slots == [:made("A"), :planned("B"), :planned("B")]
}

test "after a later planting date, a tip that came too early is played again" {
  made = calendar([("a", tip("A", 14, 21))], [:made("A")], today: 1)
  expect made.plan.schedule.slots == [:made("A"), :empty, :planned("A")]
}

test "after an earlier planting date, a tip that came too late doesn't hold up the rest" {
  made =
    calendar([("a", tip("A", 0, 6)), ("b", tip("B", 7, 21, ["a"]))], [:empty, :made("A")], today: 8)

  expect made.plan.schedule.slots == [:empty, :made("A"), :planned("B")]
  expect made.omitted.into_list() == [("a", :too_late)]
}

test "a tip waits so that it can share a call" {
  made = calendar([("maize", tip("WEED", 0, 14)), ("cassava", tip("WEED", 14, 28))])
  expect made.plan.schedule.slots == [:empty, :empty, :planned("WEED")] and made.omitted.is_empty()
}

test "tips don't share a call if that would cost another tip" {
  made = calendar([("a", tip("WEED", 0, 7)), ("b", tip("WEED", 7, 14)), ("c", tip("C", 7, 7))])
  expect made.plan.schedule.slots == [:planned("WEED"), :planned("C"), :planned("WEED")]
}

test "a tip that others depend on wins its week" {
  made = calendar([
    ("alone", tip("A", 0, 0)),
    ("first", tip("B", 0, 0)),
    ("second", tip("C", 70, 70, ["first"])),
  ])

  expect made.omitted.into_list() == [("alone", :crowded([0]))]
}

test "thirty overlapping windows all fit, though not every order can be tried" {
  made = calendar(List.filled_by(30, n => ("tip {n}", tip("R{n}", 0, 7 * (29 - n)))))
  expect made.omitted.is_empty() and not made.is_search_complete
}

test "a planting date that's a century off is still planned" {
  expect calendar([("a", tip("A", 36_500, 36_506))]).plan.weeks["a"] == 5215
}

test "a tip that was heard in its window but out of order is put down to the order" {
  made = calendar([("a", tip("A", 0, 14)), ("b", tip("B", 0, 6, ["a"]))], [:made("B")], today: 1)
  expect made.omitted.into_list() == [("b", :needs("a"))]
}

test "a tip that was heard out of order doesn't let the next overtake the one before it" {
  (closes, calls): (Int, List<Slot>) = each(
    (28, [:planned("A"), :planned("C")]),
    (14, [:planned("A")]),  // There's no room for both in order.
  )

  made = calendar(
    [
      ("c", tip("C", 14, closes, ["b"], ["a"])),
      ("b", tip("B", 7, 13, ["a"])),
      ("a", tip("A", 0, 35)),
    ],
    [:planned("A"), :made("B")],
    today: 8,
  )

  expect made.plan.schedule.slots[2..] == calls
  expect made.omitted.get("c") == if closes == 14 { :needs("a") } else { none }
}

test "a tip that was heard out of order lets the next go ahead once it's too late for the first" {
  made = calendar(
    [("a", tip("A", 0, 6)), ("b", tip("B", 7, 13, ["a"])), ("c", tip("C", 14, 20, ["b"], ["a"]))],
    [:planned("A"), :made("B")],
    today: 8,
  )

  expect made.plan.schedule.slots[2..] == [:planned("C")]
}

test "an earlier call for another crop doesn't stand in for the tip that the next depends on" {
  tips: List<(Name, Request)> = [
    ("cassava-weed", tip("WEED", 0, 6)),
    ("cassava-gaps", tip("GAPS", 14, 20)),
    ("maize-weed", tip("WEED", 14, 20)),
    ("maize-urea", tip("UREA", 21, 27, ["maize-weed"])),
  ]

  to_come: List<Slot> = [:empty, :planned("WEED"), :planned("UREA")]
  expect calendar(tips).plan.schedule.slots[1..] == to_come

  // The first call is made, and nothing else changes.
  slots: List<Slot> = [:made("WEED")] + to_come
  expect calendar(tips, slots, today: 1).plan.schedule.slots == slots

  // Then the call about weeding the maize is missed.
  expect calendar(tips, slots, today: 15).omitted.get("maize-urea") == :needs("maize-weed")
}

test "a shared call that a corrected date makes too late for one crop doesn't hold up the rest" {
  made = calendar(
    [
      ("cassava-weed", tip("WEED", 7, 13)),
      ("maize-weed", tip("WEED", 0, 6)),
      ("maize-urea", tip("UREA", 14, 20, ["maize-weed"])),
    ],
    [:empty, :made("WEED")],
    today: 8,
  )

  expect made.plan.schedule.slots == [:empty, :made("WEED"), :planned("UREA")]
}

test "a tip that was heard in its window, after one that can't be played again, isn't repeated" {
  // The planting date has moved three days later, so the first call was too early for its tip.
  tips: List<(Name, Request)> = [("a", tip("A", 3, 24)), ("b", tip("B", 4, each(24, 38), ["a"]))]
  made = calendar(tips, [:made("A"), :made("B")], today: 22)
  expect made.plan.schedule.slots == [:made("A"), :made("B")]
  expect made.omitted.into_list() == [("a", :too_late)]
}

test "tips whose windows have no real end are planned promptly" {
  tips: List<(Name, Request)> = List.filled_by(12, n => ("tip {n}", tip("R{n}", 0, 999_999)))
  made = tasks.isolated(limits: tasks.Limits { cpu: :total(5s) }, () => calendar(tips))
  expect made.omitted.is_empty() and made.plan.schedule.slots.size == 12
}

test "among many tips with long windows, one that an urgent tip depends on isn't put off" {
  any_time: List<(Name, Request)> = List.filled_by(15, n => ("tip {n}", tip("R{n}", 0, 180)))
  made = calendar(any_time + [("soil", tip("SOIL", 0, 200)), ("npk", tip("NPK", 35, 41, ["soil"]))])
  expect made.omitted.is_empty()
}

test "one tip outweighs any number of less important ones that could share its call" {
  (more, less): (Priority, Priority) = each((:high, :normal), (:high, :low), (:normal, :low))
  crowd: List<(Name, Request)> = List.filled_by(50, n => ("{n}", tip("A", 0, 0, priority: less)))
  made = calendar(crowd + [("alone", tip("B", 0, 0, priority: more))])
  expect made.plan.schedule.slots == [:planned("B")]
}

test "a low tip takes a normal one's week only if that fits a high tip that depends on it" {
  (opens, first): (Int, Slot) = each((7, :planned("SOIL")), (8, :planned("STEMS")))
  made = calendar([
    ("stems", tip("STEMS", 0, 0)),
    ("soil", tip("SOIL", 0, 0, priority: :low)),
    ("npk", tip("NPK", opens, 13, ["soil"], priority: :high)),
  ])

  expect made.plan.schedule.slots[0] == first
}

test "a high tip takes a later week if that fits more" {
  made = calendar([("a", tip("A", 0, 7, priority: :high)), ("b", tip("B", 0, 0, priority: :low))])
  expect made.plan.schedule.slots == [:planned("B"), :planned("A")]
}

test "a replay counts at its own priority" {
  (priority, call): (Priority, Slot) = each((:high, :planned("A")), (:low, :planned("B")))
  tips: List<(Name, Request)> = [("a", tip("A", 7, 7, priority: priority)), ("b", tip("B", 7, 7))]
  expect calendar(tips, [:made("A")], today: 1).plan.schedule.slots == [:made("A"), call]
}

test "where the search meets its limit, the most important tips still get the weeks" {
  tips: List<(Name, Request)> = List.filled_by(30, n => {
    ("tip {n}", tip("R{n}", 0, 7 * 11, priority: Priority.all[2 - n / 10]))
  })

  made = calendar(tips)
  expect not made.is_search_complete and tip_counts(made.plan) == [10, 2, 0]
}

test "where the search meets its limit, low tips that lead to a high one aren't dropped" {
  // These come in pairs that share a call, so each looks like a better use of a week.
  crowd: List<(Name, Request)> = List.filled_by(40, n => ("tip {n}", tip("R{n / 2}", 0, 63)))
  made = calendar(
    crowd + [
      ("soil", tip("SOIL", 0, 63, priority: :low)),
      ("lime", tip("LIME", 0, 63, ["soil"], priority: :low)),
      ("npk", tip("NPK", 70, 70, ["lime"], ["soil"], priority: :high)),
    ]
  )

  expect not made.is_search_complete and tip_counts(made.plan) == [1, 16, 2]
}

test "where the search meets its limit, high tips that can wait don't crowd out low ones" {
  high: List<(Name, Request)> =
    List.filled_by(15, n => ("high {n}", tip("H{n}", 0, 280, priority: :high)))
  low: List<(Name, Request)> =
    List.filled_by(11, n => ("low {n}", tip("L{n}", 0, 63, priority: :low)))
  made = calendar(high + low)
  expect not made.is_search_complete and tip_counts(made.plan) == [15, 0, 10]
}

test "a done tip gives up its week, and isn't left out" {
  made = calendar([("a", done(tip("A", 0, 0, priority: :high))), ("b", tip("B", 0, 0))])
  expect made.plan.schedule.slots == [:planned("B")] and made.omitted.is_empty()
}

test "a tip goes ahead of a done one, whatever that one's window" {
  (opens, closes) = each((-20, -10), (0, 0), (1, 6), (70, 999_999))
  made = calendar([("a", done(tip("A", opens, closes))), ("b", tip("B", 0, 14, ["a"]))])
  expect made.plan.schedule.slots == [:planned("B")] and made.omitted.is_empty()
}

test "a done tip doesn't let the next overtake the one before it" {
  (opens, closes, calls): (Int, Int, List<Slot>) = each(
    (7, 14, [:empty, :planned("A"), :planned("C")]),
    (14, 14, [:empty, :empty, :planned("A")]),  // There's no room for both in order.
    (-14, -1, [:planned("C")]),                 // It's too late for the first.
  )

  made = calendar([
    ("a", tip("A", opens, closes)),
    ("b", done(tip("B", 0, 21, ["a"]))),
    ("c", tip("C", 0, 14, ["b"], ["a"])),
  ])

  expect made.plan.schedule.slots == calls
  expect made.omitted.get("c") == if opens == 14 { :needs("a") } else { none }
}

test "a call for a done tip doesn't stand in for another with its recording" {
  made = calendar(
    [
      ("cassava-weed", done(tip("WEED", 0, 6))),
      ("maize-weed", tip("WEED", 7, 13)),
      ("maize-urea", tip("UREA", 14, 20, ["maize-weed"])),
    ],
    [:made("WEED"), :planned("WEED")],
    today: 8,
  )

  expect made.omitted.get("maize-urea") == :needs("maize-weed")
}

test "among many tips with long windows, one that's behind a done tip isn't put off" {
  any_time: List<(Name, Request)> = List.filled_by(15, n => ("tip {n}", tip("R{n}", 0, 180)))
  made = calendar(
    any_time + [
      ("soil", tip("SOIL", 0, 200)),
      ("lime", done(tip("LIME", 0, 300, ["soil"]))),
      ("npk", tip("NPK", 35, 41, ["lime"], ["soil"])),
    ]
  )

  expect made.omitted.is_empty() and not made.is_search_complete
}
