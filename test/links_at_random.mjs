#!/usr/bin/env node
// Draws odd addresses for the page, and leaves their links in each way that a player can. Only the
// link may go from the address, and a copied link has just the host, the path and the wall.
import assert from "node:assert/strict";
import { withBuiltSite } from "./support/chromium.mjs";
import { copiedLink } from "./support/copying.mjs";
import { drawFrom } from "./support/draw.mjs";
import { activateButton } from "./support/keys.mjs";
import { clickWall } from "./support/mouse.mjs";
import { summary } from "./support/page.mjs";
import { firstPage, openPainted, visit } from "./support/visits.mjs";
import { landing, winningLobs } from "./support/wall.mjs";

const draw = drawFrom(Number(process.env.SEED ?? 1));
const signIns = ["", "me@", ":pw@", "me:pw@", "m%40e:p%3Fw%23@"];
const paths = ["/", "/index.html", "//index.html"];
const endings = ["", "&from=chat", "#top", "#?wall=2"];

// Each has the link, the paint that's kept, what's then shown, and the steps.
const waysOut = [
  ["wall=7", [], "Wall 5, 0 used", async (tab) => {
    await activateButton(tab, "Choose a wall");
    await activateButton(tab, "wall-5");
  }],
  ["surprise=7", winningLobs.slice(0, 1), "Wall 1, 1 used", async (tab) => {
    await activateButton(tab, "Keep painting");
  }],
  ["wall=13", [], "Wall 1, 1 used", async (tab) => {
    await clickWall(tab, [150, 120]);
    await landing(tab);
  }],
];

await withBuiltSite(async (tab) => {
  const home = await firstPage(tab);
  const { host } = new URL(home);
  for (const signIn of signIns) {
    for (const [link, lobs, expected, leave] of waysOut) {
      const path = draw.oneOf(paths);
      const page = `http://${signIn}${host}${path}`;
      await openPainted(tab, home, lobs);
      await visit(tab, `${page}?${link}${draw.oneOf(endings)}`);
      await leave(tab);
      const shown = await summary(tab);
      assert.equal(shown, expected, `leaving ${link} with "${signIn}" at ${path} gave "${shown}"`);
      assert.equal(await tab.run(() => document.URL), page);
      assert.equal(await copiedLink(tab), `http://${host}${path}?wall=${shown.match(/\d+/)}`);
    }
  }
});
