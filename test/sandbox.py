#!/usr/bin/env python3
"""The other scripts only turn off Chromium's sandbox when stet does."""
import os
import sys
from unittest import mock

sys.dont_write_bytecode = True
from support.chromium import sandbox_flags

for setting, flags in [(None, []), ("", []), ("0", []), ("1", ["--no-sandbox"])]:
    with mock.patch.dict(os.environ, {} if setting is None else {"STET_NO_BROWSER_SANDBOX": setting}, clear=True):
        assert sandbox_flags() == flags, setting
