#!/usr/bin/env python3
"""Comes Back to a page that the browser has kept whole, in its cache."""
from chromium import expect, sit_down


def leave(tab):
    tab.run("window.isBack = false; onpageshow = event => isBack = event.persisted")
    tab.visit("/licenses.txt")
    tab.wait_until("!window.line")


def go_back(tab):
    tab.run("history.back()")
    tab.wait_until("window.isBack")


def the_letter_has_no_word_chosen(tab):
    tab.insert("untill soup ")
    tab.wait_until("document.querySelector('#word-1')")
    tab.run("document.querySelector('#word-0').focus()")
    tab.press("enter")
    tab.wait_until("window.traced")
    leave(tab)
    go_back(tab)
    expect(tab.run("document.querySelectorAll('.word[aria-current=true], .traced').length"), 0)
    expect(tab.text_of('.word[tabindex="0"]'), "soup")


for test in [the_letter_has_no_word_chosen]:
    with sit_down() as tab:
        test(tab)
