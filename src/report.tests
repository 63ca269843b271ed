import ./catalog { Request }
import ./helpers { day, recorded, tip }
import ./schedule { Slot }

fn report(tips: List<(Name, Request)>, slots: List<Slot> = [], today: Int = 0) -> Report {
  Report.new(Calendar.new(Map.of_pairs(tips), recorded(slots), day(today)))
}

test "calls are shown with their tips, and then what's left out" {
  shown = report(
    [
      ("clear", tip("CLEAR", 0, 6)),
      ("plant", tip("PLANT", 7, 13)),
      ("weed maize", tip("WEED", 21, 27)),
      ("weed cassava", tip("WEED", 21, 27)),
    ],
    [:made("CLEAR"), :planned("PLANT")],
    today: 8,
  )

  expect shown.for_people("Amina") == """
    Amina: CS1;2027-04-05;CLEAR*,PLANT,-,WEED
      2027-04-05  made     CLEAR  clear
      2027-04-12  missed   PLANT
      2027-04-26  planned  WEED   weed maize, weed cassava
      Left out: plant, useful 2027-04-12 to 2027-04-18.
        It's too late for every call in its window.

    """
}

test "each reason is put in words" {
  shown = report(
    [
      ("a", tip("A", 7, 14)),
      ("b", tip("B", 7, 14)),
      ("c", tip("C", 7, 14)),
      ("narrow", tip("HEARD", 1, 6)),
      ("hasty", tip("D", 7, 7, ["a"])),
      ("after hasty", tip("D", 7, 70, ["hasty"])),
      ("after rice", tip("D", 7, 70, ["rice"])),
    ],
    [:made("HEARD")],
  )

  expect shown.omitted.map(omitted => omitted.why) == [
    "Every call that it could use is taken: 2027-04-12 by A, 2027-04-19 by B.",
    "None of the farmer's weekly calls falls in its window. The farmer did hear HEARD on 2027-04-05.",
    "It has to come after a, which isn't played until 2027-04-12.",
    "It has to come after hasty, which is left out.",
    "It has to come after rice, which is for a crop that this farmer hasn't planted.",
  ]
}

test "a call of less important tips is put down to the first as important one that needs it" {
  shown = report([
    ("last", tip("LAST", 21, 21, ["soil"], priority: :high)),
    ("soil", tip("SOIL", 0, 0, priority: :low)),
    ("lime", tip("LIME", 7, 7, ["soil"], priority: :low)),
    ("unscheduled", tip("NONE", 8, 13, ["soil"], priority: :high)),
    ("z listed first", tip("NPK", 14, 14, ["lime"], ["soil"])),
    ("a listed second", tip("NPK", 14, 14, ["lime"], ["soil"], priority: :high)),
    ("stems", tip("STEMS", 0, 14)),
    ("land", tip("LAND", 0, 0, priority: :low)),
  ])

  expect shown.omitted[1..].map(omitted => omitted.why) == [
    "Every call that it could use is taken: 2027-04-05 by SOIL (needed for z listed first), "
      + "2027-04-12 by LIME (needed for z listed first), 2027-04-19 by NPK.",
    "Every call that it could use is taken: 2027-04-05 by SOIL.",
  ]
}

test "the report says if a better plan may have been missed" {
  requests: Map<Name, Request> =
    Map.of_pairs([("a", tip("A", 0, 7)), ("b", tip("B", 0, 7)), ("c", tip("C", 0, 7))])
  (max_drafts, warns) = each((1, true), (4, false))
  shown = Report.new(Calendar.new(requests, recorded([]), day(0), max_drafts))
  expect shown.for_people("Amina").contains("another might fit more tips") == warns
}
