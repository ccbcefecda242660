#!/usr/bin/env python3
"""Writes in the guest's field with an input method."""
from chromium import expect, sit_down


def a_phrase_goes_in_once_when_it_is_committed(tab):
    for text in ["dear", "dear mum", "dear mum untill", "dear mum untill soon"]:
        tab.compose(text)
        expect((tab.letter(), tab.field()), ([], text))

    tab.insert("dear mum untill soon")
    expect((tab.letter(), tab.field()), (["dear", "mum", "untill"], "soon"))
    tab.press("enter")
    tab.wait_until("document.querySelector('.tally')?.textContent.startsWith('4 words, none')")
    expect(
        tab.text_of(".tally"),
        "4 words, none waiting, 1 mended. 1 letter stranded, 0 dug out and 0 pairs turned round.")


def only_what_is_committed_goes_in_and_not_its_spelling(tab):
    for text in ["n", "ni", "ni h", "ni ha", "ni hao"]:
        tab.compose(text)

    tab.insert("你好")
    tab.press("enter")
    expect((tab.letter(), tab.field()), (["你好"], ""))

    tab.compose("lovly")
    tab.insert("lovly")
    expect((tab.letter(), tab.field()), (["你好"], "lovly"))
    tab.insert(" ")
    expect((tab.letter(), tab.field()), (["你好", "lovly"], ""))


for test in [
    a_phrase_goes_in_once_when_it_is_committed,
    only_what_is_committed_goes_in_and_not_its_spelling,
]:
    with sit_down() as tab:
        test(tab)
