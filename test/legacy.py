#!/usr/bin/env python3
"""Tests the old Python writer and reader by themselves."""

import sys
import unittest
from datetime import date
from pathlib import Path

sys.dont_write_bytecode = True
sys.path.insert(0, str(Path(__file__).resolve().parent.parent / "legacy"))
from call_schedule import Call, Schedule, ScheduleError, read_schedule, write_schedule

MONDAY = date(2027, 4, 5)


class Writer(unittest.TestCase):
    def test_a_tip_goes_in_the_first_slot_on_or_after_its_date(self):
        tips = [(date(2027, 3, 1), "PLANT"), (date(2027, 4, 13), "WEED"), (date(2027, 4, 26), "UREA")]
        self.assertEqual(write_schedule(MONDAY, tips), "CS1;2027-04-05;PLANT,-,WEED,UREA")

    def test_cassava_overwrites_maize(self):
        tips = [(date(2027, 4, 10), "MAIZE"), (date(2027, 4, 12), "CASSAVA")]
        self.assertEqual(write_schedule(MONDAY, tips), "CS1;2027-04-05;-,CASSAVA")

    def test_a_code_that_would_break_the_string_is_refused(self):
        with self.assertRaises(ScheduleError):
            write_schedule(MONDAY, [(MONDAY, "A,B")])


class Reader(unittest.TestCase):
    def test_each_kind_of_slot(self):
        self.assertEqual(
            read_schedule("CS1;2027-04-05;PLANT*,-,WEED"),
            Schedule(MONDAY, [Call("PLANT", made=True), None, Call("WEED")]),
        )

    def test_no_slots(self):
        self.assertEqual(read_schedule(write_schedule(MONDAY, [])), Schedule(MONDAY, []))

    def test_damaged_strings_are_refused(self):
        damaged = ["", "CS2;2027-04-05;A", "CS1;2027-04-05", "CS1;2027-04-05;A;B", "CS1;9999-12-25;A,B"]
        damaged += [f"CS1;{day};A" for day in ["2027-02-30", "20270405", "2027-W14-1", "0000-01-01"]]
        damaged += [f"CS1;2027-04-05;{slots}" for slots in ["A,", "a", "*", "-*", "A**", "A\n", " A"]]
        for text in damaged:
            with self.subTest(text), self.assertRaises(ScheduleError):
                read_schedule(text)


unittest.main()
