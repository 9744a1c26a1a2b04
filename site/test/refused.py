#!/usr/bin/env python3
"""If the browser won't read the saved work as the page opens, a move mustn't replace that work."""
import os
import sys
import tempfile
import time

sys.dont_write_bytecode = True
from lib.chromium import Browser, Tab, serve
from lib.page import BREAKFAST, IS_SOLVED, ONE_TICK, drawn, solve_breakfast

REFUSE = """
window.trueOpen = IDBFactory.prototype.open
IDBFactory.prototype.open = () => { throw new DOMException("refused", "UnknownError") }
"""

site = serve(os.environ["SITE"])
with tempfile.TemporaryDirectory(ignore_cleanup_errors=True) as profile, Browser(profile, site) as browser:
    solve_breakfast(browser.open("breakfast-1"))
    browser.open("breakfast-1").expect(IS_SOLVED, True)

    tab = Tab(browser)
    tab.call("Page.enable")
    tab.call("Page.addScriptToEvaluateOnNewDocument", source=REFUSE)
    tab.load("breakfast-1")
    tab.read("void (IDBFactory.prototype.open = trueOpen)")
    tab.press("1")
    tab.expect("document.body.innerText.includes('your moves aren’t being saved')", True)

    # The game goes on, and the move lasts as long as the tab does.
    for button in ["Next shift", "Previous shift"]:
        tab.click(f"[aria-label='{button}']")
    tab.expect(drawn("rack"), "1 . . 4 .")

    time.sleep(0.5)
    later = browser.open("breakfast-1")
    later.expect(IS_SOLVED, True)
    later.expect(BREAKFAST, ONE_TICK)
