#!/usr/bin/env python3
"""Comes Back to a page that the browser has kept whole, in its cache."""
from chromium import expect, sit_down


def leave(tab):
    tab.run("window.isBack = false; onpageshow = event => isBack = event.persisted")
    tab.visit("/licenses.txt")
    tab.wait_until("!window.line")


def go_back(tab):
    tab.run("history.back()")
    tab.wait_until("window.isBack")


def the_letter_has_no_word_chosen(tab):
    tab.insert("untill soup ")
    tab.wait_until("document.querySelector('#word-1')")
    tab.run("document.querySelector('#word-0').focus()")
    tab.press("enter")
    tab.wait_until("window.traced")
    leave(tab)
    go_back(tab)
    expect(tab.run("document.querySelectorAll('.word[aria-current=true], .traced').length"), 0)
    expect(tab.text_of('.word[tabindex="0"]'), "soup")


def it_counts_as_opening_the_table_even_with_the_storage_full(first):
    # This fills the storage to the last byte.
    first.run("""
        localStorage.filler = ""
        for (let size = 1 << 23; size > 0; size >>= 1)
            try { localStorage.filler += "x".repeat(size) } catch {}
    """)
    second = first.open_another()
    for tab in [first, second]:
        tab.visit("/?seed=7")
        tab.wait_until("location.search && document.body?.innerText.includes('won’t store it')")
        if tab is first:
            leave(first)

    go_back(first)

    # A change of pace is saved at once, so the second finds the room first.
    second.run("delete localStorage.filler; document.querySelector('.stove button').click()")
    second.wait_until("document.body.innerText.includes('no longer being kept')")
    first.wait_until("!document.querySelector('.guest [role=alert]')")


for test in [
    the_letter_has_no_word_chosen,
    it_counts_as_opening_the_table_even_with_the_storage_full,
]:
    with sit_down() as tab:
        test(tab)
