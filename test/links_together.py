#!/usr/bin/env python3
"""Links that are opened at the same time each get their glass, and every game is kept."""
import sys

sys.dont_write_bytecode = True
from chromium import Browser, expect

NAMES = {"porch": "Porch", "chapel": "Chapel", "library": "Library", "transept": "Transept",
         "great-rose": "Great Rose"}


def query(window, glass):
    return f"?window={window}&glass={glass}"


def copied_link(tab):
    return tab.run("""new Promise(done => {
        navigator.clipboard.writeText = async text => done(new URL(text).search)
        document.querySelector('.case button').click() })""")


def open_together(browser, links):
    tabs = [browser.new_tab() for _ in links]
    loads = [tab.send("Page.navigate", url=browser.address + query(*link))
             for tab, link in zip(tabs, links)]
    for tab, load in zip(tabs, loads):
        browser.reply_to(load)
        tab.wait_for_game()
    return tabs


def expect_kept(browser, links):
    tab = browser.new_tab()
    tab.visit()
    for window, glass in links:
        tab.press(f"The {NAMES[window]}")
        expect(copied_link(tab), query(window, glass), "the game that was kept")
    return tab


with Browser() as browser:
    first = browser.new_tab()
    for link in [("chapel", 75), ("transept", 148), ("library", 5)]:
        first.visit(query(*link))
        first.press("Mark the rest")
        first.press("Hand it in")
    links = [("chapel", 9), ("transept", 116)]
    tabs = open_together(browser, links)
    third = expect_kept(browser, links + [("library", 5)])
    expect(len(third.texts("#verdict")), 1, "verdicts in the Library")
    for tab, link in zip(tabs, links):
        expect((copied_link(tab), tab.texts(".lamps-left")), (query(*link), ["2 left"]), "a link's tab")

with Browser() as browser:
    links = [("porch", 3), ("chapel", 9), ("library", 5), ("transept", 116), ("great-rose", 7)]
    for tab in open_together(browser, links):
        tab.call("Page.close")
    expect_kept(browser, links)
