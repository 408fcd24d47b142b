#!/usr/bin/env node
// The screens that glare.mjs measures, at a phone's width. This is a script of its own only so that
// each of the two runs in under a minute.
import { withTab } from "./support/chromium.mjs"
import { testEveryScreen } from "./support/glare.mjs"

await withTab(tab => testEveryScreen(tab, 360))
