#!/usr/bin/env node
// The screens that glare.mjs measures, at a phone's width.
import { withTab } from "./support/chromium.mjs"
import { testEveryScreen } from "./support/glare.mjs"

await withTab(tab => testEveryScreen(tab, 360))
