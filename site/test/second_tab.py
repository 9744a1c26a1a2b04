#!/usr/bin/env python3
"""A move that's made while another tab loads another shift stays, and so does Undo."""
import os
import sys
import tempfile
import time

sys.dont_write_bytecode = True
from lib.chromium import Browser, Tab, serve
from lib.page import drawn

CTRL = 2

site = serve(os.environ["SITE"])
for delay in [0.05, 0.1, 0.2, 0.3]:
    print(f"a key after {delay} s", flush=True)
    with tempfile.TemporaryDirectory(ignore_cleanup_errors=True) as profile, Browser(profile, site) as browser:
        first, second = browser.open("lunch-1"), Tab(browser)
        first.fill("rack", 0, 1)
        first.click("#cell-log-0")
        second.begin_loading("banquet-3597")
        time.sleep(delay)
        first.press("1")
        second.finish_loading()

        # This gives the first tab time to hear of whatever the second has saved.
        time.sleep(0.5)
        for tab in [browser.open("lunch-1"), first]:
            tab.expect(drawn("log"), "1 . . . . 6 .")
        first.press("z", CTRL)
        first.expect(drawn("log"), ". . . . . 6 .")
        first.expect(f"{drawn('rack')}[0]", "1")
        first.press("z", CTRL)
        first.expect(f"{drawn('rack')}[0]", ".")
