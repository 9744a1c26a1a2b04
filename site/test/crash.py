#!/usr/bin/env python3
"""Solves Breakfast 1, kills the browser, and comes back in several ways. It has to stay solved."""
import os
import shutil
import sys
import tempfile
import time

sys.dont_write_bytecode = True
from lib.chromium import Browser, Tab, serve
from lib.page import BREAKFAST, IS_SOLVED, ONE_TICK, drawn, solve_breakfast


def crash(profile, site):
    with Browser(profile, site) as browser:
        tab = browser.open("breakfast-1")

        # Chromium writes localStorage to disk after five seconds, and then not for a minute.
        time.sleep(7)
        solve_breakfast(tab)
        time.sleep(5)


def open_beside(browser, other):
    tabs = [Tab(browser), Tab(browser)]
    for tab, shift in zip(tabs, ["breakfast-1", other]):
        tab.begin_loading(shift)
    for tab in tabs:
        tab.finish_loading()
        tab.expect(BREAKFAST, ONE_TICK)
    tabs[0].expect(IS_SOLVED, True)


def load_while(browser, shift, events):
    """Sends the events every few milliseconds, so that they meet each stage of the loading."""
    tab = Tab(browser)
    tab.begin_loading(shift)
    for _ in range(100):
        for method, params in events:
            browser.send(method, tab.session, **params)
        time.sleep(0.005)
    tab.finish_loading()
    return tab


def type_into(browser, shift):
    keys = [("Input.dispatchKeyEvent", dict(type=kind, key="1")) for kind in ["keyDown", "keyUp"]]
    tab = load_while(browser, shift, keys)
    if shift == "lunch-1":
        tab.expect(f"{drawn('rack')}[0]", "1", ".")
    else:
        tab.expect(IS_SOLVED, True)


def click_lunch_in(browser, shift):
    lunch = dict(x=880, y=32, button="left", clickCount=1)
    clicks = [("Input.dispatchMouseEvent", dict(lunch, type=kind)) for kind in ["mousePressed", "mouseReleased"]]
    tab = load_while(browser, shift, clicks)
    for method, params in clicks:
        tab.call(method, **params)
    tab.expect("location.search", "?shift=lunch-1")


site = serve(os.environ["SITE"])
with tempfile.TemporaryDirectory(ignore_cleanup_errors=True) as folder:
    crash(f"{folder}/crashed", site)
    for come_back, shift in [
        (open_beside, "banquet-14"),
        (open_beside, "banquet-3597"),
        (type_into, "lunch-1"),
        (type_into, "breakfast-1"),
        (click_lunch_in, "banquet-3597"),
    ]:
        print(come_back.__name__, shift, flush=True)
        profile = f"{folder}/{come_back.__name__}-{shift}"
        shutil.copytree(f"{folder}/crashed", profile, symlinks=True)
        with Browser(profile, site) as browser:
            come_back(browser, shift)
            tab = browser.open("breakfast-1")
            tab.expect(IS_SOLVED, True)
            tab.expect(BREAKFAST, ONE_TICK)
