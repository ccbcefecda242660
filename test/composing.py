#!/usr/bin/env python3
"""Writes in the guest's field with an input method, and undoes as an extension might."""
import random

from chromium import expect, sit_down


def a_phrase_goes_in_once_when_it_is_committed(tab):
    for text in ["dear", "dear mum", "dear mum untill", "dear mum untill soon"]:
        tab.compose(text)
        expect((tab.letter(), tab.field()), ([], text))

    tab.insert("dear mum untill soon")
    expect((tab.letter(), tab.field()), (["dear", "mum", "untill"], "soon"))
    tab.press("enter")
    tab.wait_until("document.querySelector('.tally')?.textContent.startsWith('4 words, none')")
    expect(
        tab.text_of(".tally"),
        "4 words, none waiting, 1 mended. 1 letter stranded, 0 dug out and 0 pairs turned round.")


def only_what_is_committed_goes_in_and_not_its_spelling(tab):
    for text in ["n", "ni", "ni h", "ni ha", "ni hao"]:
        tab.compose(text)

    tab.insert("你好")
    tab.press("enter")
    expect((tab.letter(), tab.field()), (["你好"], ""))

    tab.compose("lovly")
    tab.insert("lovly")
    expect((tab.letter(), tab.field()), (["你好"], "lovly"))
    tab.insert(" ")
    expect((tab.letter(), tab.field()), (["你好", "lovly"], ""))


def a_commit_has_the_limit_of_a_paste(tab):
    for length, letter in [(1001, []), (1000, ["soup"])]:
        text = "soup".ljust(length)
        tab.run("line.select()")
        tab.compose(text)
        tab.insert(text)
        expect((tab.letter(), tab.field()), (letter, "" if letter else text))


def a_commit_goes_in_once_if_its_edit_is_reported_after_it(tab):
    """That's the order in Firefox, so these events are made by hand."""
    tab.run("""
        const edit = (data, isComposing) => line.dispatchEvent(new InputEvent(
            "input", { bubbles: true, inputType: "insertCompositionText", data, isComposing }))
        edit(line.value = "deer mum soon", true)
        line.value = "dear mum soon"
        line.dispatchEvent(new CompositionEvent("compositionend", { bubbles: true, data: line.value }))
        edit("dear mum soon", false)
    """)
    expect((tab.letter(), tab.field()), (["dear", "mum"], "soon"))


def an_undo_that_cannot_be_prevented_changes_nothing(tab):
    tab.insert("dear mum soon")
    for command in ["undo", "undo", "redo", "redo"]:
        tab.run(f"document.execCommand('{command}')")
        expect((tab.letter(), tab.field()), (["dear", "mum"], "soon"))


class Model:
    """The field as README.md has it. What's being `composed` follows the `draft`."""

    def __init__(self):
        self.letter, self.draft, self.composed = [], "", ""

    def paste(self, text):
        self.draft, self.composed = self.draft + text, ""
        if " " in text and len(self.draft) <= 1000:
            finished, _, self.draft = self.draft.rpartition(" ")
            self.letter += finished.split()

    def enter(self):
        line = self.draft + self.composed
        if len(self.composed.split()) <= 1 and len(line) <= 1000:
            self.letter, self.draft, self.composed = self.letter + line.split(), "", ""


def through_any_run_of_edits_a_commit_counts_as_a_paste(tab):
    draw, model, moves = random.Random(1), Model(), []
    for number in range(400):
        text = draw.choice([f"{number}", f"{number} ", f"{number} é", " ", f"{number}".ljust(1001)])
        move = draw.choice(
            ["compose", "compose", "commit", "convert", "cancel", "look away", "enter", "undo"]
            if model.composed
            else ["compose", "compose", "paste", "cut down", "enter", "undo", "redo"])
        moves.append(move)
        match move:
            case "compose":
                model.composed += text
                tab.compose(model.composed)
            case "commit":
                tab.insert(model.composed)
                model.paste(model.composed)
            case "convert" | "paste":
                tab.insert(text)
                model.paste(text)
            case "cancel":
                tab.compose("")
                model.composed = ""
            case "look away":
                tab.run("line.blur(); line.focus()")
                model.paste(model.composed)
            case "cut down":
                model.draft = model.draft[:min(len(model.draft) // 2, 20)]
                tab.run(f"line.setSelectionRange({len(model.draft)}, line.value.length)")
                tab.press("backspace")
            case "enter":
                tab.press("enter")
                model.enter()
            case "undo" | "redo":
                tab.press(move)

        expect((tab.letter(), tab.field()), (model.letter, model.draft + model.composed), moves[-8:])


for test in [
    a_phrase_goes_in_once_when_it_is_committed,
    only_what_is_committed_goes_in_and_not_its_spelling,
    a_commit_has_the_limit_of_a_paste,
    a_commit_goes_in_once_if_its_edit_is_reported_after_it,
    an_undo_that_cannot_be_prevented_changes_nothing,
    through_any_run_of_edits_a_commit_counts_as_a_paste,
]:
    with sit_down() as tab:
        test(tab)
