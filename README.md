# The Count Changed Again

A banquet prep list that turns changing guest numbers into only the extra batches needed, allowing for what cooks have already made or started.

- **The chef** lists each banquet's preparations, with the portions that one batch makes and the menus that use it. They can reuse earlier ones, or copy a whole banquet.
- **The coordinator** changes how many guests want each menu. They see how many more would fit before the kitchen needs another batch, and what a new count would do before they save it.
- **Cooks** claim batches and mark them made. Their list follows the counts by itself, and shows what's still needed, any surplus, and what the latest count changed.

NOTES.md has the rules, and the questions that the spec leaves open.

## Starting it

    ADMIN_EMAIL=you@example.com ADMIN_PASSWORD=a-long-password stet run --watch

Sign in at http://127.0.0.1:8081, where you're the first chef. Press "Load a sample banquet" to look around, and invite the others under People. `stet run` prints their invitations in place of mailing them. It and the tests need Node 22.15 or later.

    stet prove          # proves the claims
    stet test           # runs the tests, and with --scripts also opens the built server in Chromium
    stet accept         # records the saved types, after they change
    stet release        # writes a release of the server, with the page in it, to out/

Start reading at share/tally.stet and share/demand.stet, which have the sums, and then src/state.stet, which has the saved rows and their rules. src/access.stet says who may do what. The screens are in site/src/.

## What's proved
Of the sums, for any numbers that don't overflow:
- The batches still needed are the portions for all menus, rounded up to whole batches, minus those started, and never below zero. They're enough for every guest, and one fewer wouldn't be.
- The surplus is what the started batches hold beyond the guests' portions.
- A menu's room is exact: that many more guests add no batch to the list, and any more do.

Of every change that the server can save, where each is also checked as it's saved:
- Nobody claims a batch that isn't needed, so two cooks can't both take the last one.
- Nobody claims a batch for a banquet that's canceled or over. When a day counts as over is only tested.
- A change to a banquet, its menus or its counts never alters or removes a batch.
- A batch stays in the name of the cook or chef who claimed it, and only that person or a chef changes it.
- A preparation that has batches keeps its batch size, and stays on its banquet's list.
- Only a coordinator or a chef changes a banquet, and only a chef changes a preparation.
- Each of those changes adds to its banquet's history, in the name of whoever made it, and no entry is ever changed. What an entry says is only tested.

## What's only tested
- That a claim or a count which should be accepted is, and is saved as it was asked for. The server is compared with a plain model on generated runs.
- Finding a preparation's batches and a banquet's preparations, which the sums and the rules start from.
- Everything on the page, including the figures that it shows and the preview of a count.
- Signing in, which role each person has, that strangers get nothing, and that only chefs see email addresses.
- People acting at once, screens that are out of date, lost replies, crashes and restarts.

No table is private, since everyone who is invited sees all of the kitchen's rows.

## Stet's parts
The page uses Stet's look, data_table, dialog, tabs, menus, toasts, combobox, relative_time, avatar and icons. The prep list and the history aren't data tables: each preparation has a gauge and a list of its own, and the history is sentences in one order. A preparation's menus are checkboxes and not a MultiSelect, since each needs its number of portions beside it.

## Putting it online
Stet's pages are experimental, and `stet doc KNOWN.pages` lists their known bugs.

For a hosting service, run `stet release --verify --target x86_64-linux-gnu` and then `stet deploy docker`, which adds a Dockerfile and out/backup. Ship everything in out/, and give it these settings. `stet doc DEPLOY BACKUPS` has the rest.
- HOST=0.0.0.0 serves other machines, and PORT is 8080 by default. HOSTS lists the names that people call it by, separated by commas, such as notes.example.com or a router's nas.lan or nas.fritz.box. The server refuses any other, apart from an address or a local name such as localhost.
- STET_BEHIND_PROXY=https says that a proxy in front of it handles TLS. With no proxy, as on a local network, set it to `none`. Passwords and cookies then travel unencrypted.
- DATA is the folder that it saves in, which has to be on a disk that lasts. After the first start, set DATA_THERE=1, so that it won't start empty if that disk is missing. Back it up with `out/backup --from FOLDER --to NEW_FOLDER`, and never with cp.
- ADMIN_EMAIL and ADMIN_PASSWORD add the first chef. Without them the server starts, but nobody can sign in. Use an address that's yours, since its mail can reset the password. Any chef can demote or disable the others. If no chef can sign in, a new address adds another.
- Invitations and forgotten passwords go by mail. SMTP is the mail relay's HOST:PORT, and SMTP_LOGIN is user:password@HOST if it needs a login. MAIL_FROM is the sender's address, and SITE_URL is where a mail's links lead.
