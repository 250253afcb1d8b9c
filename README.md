# The Count Changed Again

This is a prep list for a banquet kitchen. When the number of guests changes, it works out just the extra batches that are needed, allowing for what cooks have already made or started. It's a web app with its own server, and each person signs in to it in one of three roles.

- **The chef** lists each banquet's preparations, with the portions that one batch makes and the menus and other preparations that use it. They can reuse earlier ones, or copy a whole banquet.
- **The coordinator** changes how many guests want each menu. They see how many more would fit before the kitchen needs another batch, and what a new count would do before they save it.
- **Cooks** claim batches and mark them made. Their list follows the counts by itself, and shows what's still needed, any surplus, and what the latest count changed.

## Trying it
You need Stet, and Node 22.15 or later. Start the app from this folder:

    ADMIN_EMAIL=you@example.com ADMIN_PASSWORD=a-long-password stet run --watch

1. Open http://127.0.0.1:8081, and sign in with that address and password. You're the first chef, and a chef can do a coordinator's and a cook's work too.
2. Press "Load a sample banquet". It has 84 guests for Short rib, so the card for Red wine jus says "84 portions, in batches of 30" and "3 to start".
3. Press "Claim a batch" on that card. It now says "2 to start". The three batches will make 90 portions, so it also says "Room for 6 more guests".
4. Open "Guest counts", and change Short rib from 84 to 100. Before anything is saved, the page shows the extra batches:

       Red wine jus +1 batch
       Potato gratin +1 batch
       Poached pears +1 batch
       Brown stock +1 batch

   The stock is there because it goes into the jus. The dinner rolls aren't, because their batches already have enough.
5. Press "Save counts", and go back to "Prep list". A notice gives every cook those same four lines. Red wine jus now has 100 portions and "3 to start", and the batch that you claimed is still yours.

To bring others in, invite them under "People". `stet run` prints their invitations in place of mailing them.

## What a kitchen can rely on
Together with those already started, the batches that the list asks for hold every portion, and it never asks for one that isn't needed. A change of counts never erases a cook's claim, and two cooks can't both take the last batch. A banquet, a preparation or a batch is only changed by someone whose role allows it, and each such change goes into a history that's never rewritten. All of that is proved of the sums and of what the server saves.

What the page draws, signing in, invitations, "Reuse", and getting through a crash or an upgrade are only tested. [What's proved](#whats-proved) and [What's only tested](#whats-only-tested) give the details.

## Reading the list
A preparation that goes into others, as stock does into a jus, is their *base*. The list asks for enough of it for every batch that uses it. If a made batch is thrown out, what it took is added to its bases as *lost*, until a chef clears that.

A batch is *to check* if its cook was disabled before making it, or it was made before its banquet was put off. It still counts, but nothing says "Covered" until that's dealt with.

When a chef removes a menu, the preparations that were only there for it go too, with their bases, once the chef has agreed. One that has batches stays, and so do its bases.

NOTES.md has the rest of the rules.

## Limits
Bases have these limits:
- The app doesn't follow which pot went into which. So a base's batch that's thrown out stops counting in full, even if some of it had already been used.
- A chain of bases can be of any length, but a banquet that has bases can come to at most 1,000,000,000,000,000 portions in all. That counts what would be lost if every started batch were thrown out, so there's always room to do that. A count, an edit or a claim that would pass the limit is refused.

The rest of the app has these:
- **After an upgrade, reload every open screen.** One that's left open goes on following the counts, but may wrongly say "Covered", and gives no warning until someone presses a button.
- A copy of an old banquet has its old notes, and nothing says that a newer one, such as an allergy note, was written on another banquet.
- A cook can clear their own batch to check, by marking it not made and then made.
- A cook who marks a made batch not made, and then gives it back, adds nothing to its bases' lost portions.
- The chef isn't told when a preparation stays for its batches after its menu goes. It then can't be edited without ticking a menu or a preparation that doesn't use it.
- Two different names can look alike, as with a Cyrillic о, so one person's batches and changes can seem to be another's.
- A click beside a preparation's form, or Escape, throws away what was typed without asking.
- A list that's printed while "Find a preparation" has text has only the cards that match, and doesn't say so.
- Only the server's log tells of an invitation that bounced. People still shows it as "invited".
- A cook who's made a coordinator keeps their claims, which aren't to check, though "My batches" goes from their header.
- What's typed in a form while it's being saved isn't taken. The page says so, and it has to be typed again.
- If a menu is added while there are unsaved counts, the next "Save counts" is stopped once to say that something has changed, even for the person who added it.

## Putting it online
Stet's support for web pages is still experimental, and this app has only been tried in Chromium.

For a hosting service, run `stet release --verify --target x86_64-linux-gnu` and then `stet deploy docker`, which adds a Dockerfile and out/backup. Ship everything in out/, and give it these settings.
- HOST=0.0.0.0 serves other machines, and PORT is 8080 by default. HOSTS lists the names that people call it by, separated by commas, such as notes.example.com or a router's nas.lan or nas.fritz.box. The server refuses any other, apart from an address or a local name such as localhost.
- STET_BEHIND_PROXY=https says that a proxy in front of it handles TLS. With no proxy, as on a local network, set it to `none`. Passwords and cookies then travel unencrypted.
- DATA is the folder that it saves in, which has to be on a disk that lasts. After the first start, set DATA_THERE=1, so that it won't start empty if that disk is missing. Back it up with `out/backup --from FOLDER --to NEW_FOLDER`, and never with cp.
- ADMIN_EMAIL and ADMIN_PASSWORD add the first chef. Without them the server starts, but nobody can sign in. Use an address that's yours, since its mail can reset the password. Any chef can demote or disable the others. If no chef can sign in, a new address adds another.
- The server's log warns if it knows of no backup outside its own machine. Set BACKUP_SENT to the folder where `out/backup send` writes its receipt, or to `none` if the data needs no backup.
- Invitations and forgotten passwords go by mail. SMTP is the mail relay's HOST:PORT, and SMTP_LOGIN is user:password@HOST if it needs a login. MAIL_FROM is the sender's address, and SITE_URL is where a mail's links lead.

### Upgrading
- Take a backup first. A release from before "Reuse" kept its versions refuses data that has them.
- **Reload every open screen afterward,** including any on the kitchen's wall.
- The server withdraws each invitation that hasn't been accepted if the saved data doesn't say who sent it, as with 4dba82f and earlier. It does so as it starts, before any link can be used, and a chef can invite that person again. Accepted accounts and all other invitations stay.
- "Reuse" doesn't get back a version that was taken off or renamed under a release that didn't keep those.

## Working on it

    stet test           # runs the tests, and with --scripts also opens the built server in Chromium
    stet prove          # proves the claims
    stet accept         # records the saved types, after they change
    stet release        # writes a release of the server, with the page in it, to out/

Start reading at share/tally.stet and share/demand.stet, which have the sums, and then src/state.stet, which has the saved rows and their rules. AGENTS.md says where the rest is, and what a change has to keep.

The page uses Stet's look, data_table, dialog, tabs, menus, toasts, combobox, drafts, relative_time, avatar and icons. The prep list and the history aren't data tables: each preparation has a gauge and a list of its own, and the history is sentences in one order. The menus and preparations that use a preparation are checkboxes and not a MultiSelect, since each needs its number of portions beside it.

## What's proved
Apart from what's marked as only tested, `stet prove` shows that each rule here holds for every input, and not just for the ones that a test tries.

These are proved of the sums, for any numbers that don't overflow:
- A preparation's portions are those for its menus, plus its amount for every batch that uses it, started or still to start, plus what's lost.
- The batches still needed are those portions, rounded up to whole batches, minus those started, and never below zero. With the started ones they hold all of the portions, and one fewer wouldn't.
- Claiming a batch that's needed changes no preparation's portions.
- Giving back or throwing out a batch never takes a banquet closer to the limit on portions. A banquet that has never had a base is always within it.
- The surplus is what the started batches hold beyond the portions.
- A menu's room is exact: that many more guests add no batch to the list, even of a base, and any more do.
- The effects of a change of counts list just the preparations whose portions now call for a different number of batches. Each has the right batches to start and to spare, before and after.
- Lowering counts never asks for more batches.
- A banquet's screen is sent its saved counts, and each of its own preparations once, with the number of that preparation's own batches and its lost portions.

These are proved of the batches to check:
- A banquet's screen is sent every one of its batches, with any reason to check it. The list of banquets counts none to check only if there are none. That the app's record of who is disabled matches the accounts is only tested.
- Once a banquet is moved to a later date, each made batch is to check until it's called still good or marked made again. So its own cook can clear that, by marking it not made and then made.
- Only a chef calls a batch still good. They can do so exactly when a move has made it one to check, and they saw the latest such move.
- Disabling someone or moving a banquet changes no batch, preparation or guest count.

These are proved of removing a menu:
- A coordinator or a chef can remove a menu exactly when its banquet is open, it has no guests, and they saw it as it is. They also have to name just the preparations that would go, by their present names.
- The menu and just those preparations go, and the history has an entry for each. No other preparation changes, and nor does any batch or lost portion.
- Nothing is taken off that a remaining menu or preparation uses, or that's on another banquet.
- When a chef removes a menu, a preparation goes exactly when something used it before, nothing uses it afterward, and it has no batches. When a coordinator does, none goes.
- The preparations that stay keep their portions and their batches to start. That's proved of the sums, and only tested through the server.

That the question shows the names that the call then sends, and the order of those names and of the entries, are only tested.

These are proved of every change that the server can save, and are checked again as each is saved:
- Nobody claims a batch that isn't needed, so two cooks can't both take the last one.
- No preparation goes into itself, directly or through others. That holds because each save of a link looks for a loop, and it's proved that the search misses none. That it refuses nothing else is only tested.
- A preparation that has no batches has no lost portions. Lost portions only grow when a made batch is thrown out. They only go with the base's last batch, or when a chef clears them and the history says how many.
- A change to a banquet, its menus, its counts or a preparation never adds, alters or removes a batch.
- A batch only goes if the history says that it was given back or thrown out. Whatever happens to a batch, a new entry says what happened and names the preparation. The number of batches changes by just what those entries say.
- A batch stays in the name of the cook or chef who claimed it, and only that person or a chef changes it.
- A preparation that has batches keeps its batch size, and stays on its banquet's list.
- The history gives both names of a preparation that's renamed.
- Nobody takes a name that another account has.
- No banquet is deleted, or given a date that's over. A menu that has guests isn't removed.
- Once a banquet is canceled or over, nobody claims a batch for it, and neither it nor its preparations change, except that a canceled one can be restored before its date is over. Its existing batches, and the portions that are lost with them, can still change. A date is over once it has ended in the last time zone, 12 hours behind UTC.
- Only a coordinator or a chef changes a banquet, only a chef changes a preparation, and only a chef sets someone else's name, or removes it while they have an account.
- Each change to a banquet, a preparation or a batch adds to its banquet's history, under the account of whoever made it, and no entry is ever changed. If a banquet is edited, moved, canceled or restored, an entry says so for each.

These are proved of the things that the kitchen does most:
- A cook's or a chef's claim is accepted if the batch is needed, the banquet is open, they saw the recipe as it is, and it's within the limit. It adds just one batch, in their name, and changes no lost portions.
- Its cook or a chef can always mark a batch made or not made, and can give it back or throw it out if they saw it as it is. No other batch changes. Marking one changes nothing that the portions are worked out from.
- Throwing out a batch adds just what it takes to the lost portions of each direct base that has batches, and giving one back adds none.
- A chef can clear a base's lost portions exactly when its banquet is open and they saw the present number.
- Counts are only accepted from a coordinator or a chef, for an open banquet, if there's one for each menu, they saw the present ones, and they're within the limit. That such counts are never refused is only tested.
- Accepted counts are saved as they were sent. If any has changed, the history gets the effects on that banquet's list.

A preparation that has batches is only renamed if the chef's request agrees to just that many batches. That the page asks first is only tested.

### Where the proofs stop
- They take the word of Stet's libraries for how rows are stored, and for who is calling and in what role. They say nothing of a call that panics, or that the server turns away before it reaches this code, as when the disk is full.
- They go by accounts. Two people who shared a name in an earlier release may still share it.
- Which spellings count as the same name, for people and for preparations, is only tested. Two different names can look alike.
- The rules are about changes. Nothing checks rows that an upgrade converts or another release saved.
- "Within the limit" means that the app's own check of the limit passes. For a banquet that has bases, it's only tested that this check refuses just what's over the limit given above. So it isn't proved that such a banquet's needed batches can be claimed.
- They say nothing of a list that's too large to work out. Each count, edit and claim is checked against the limit as it's made, and that this is enough for every screen to open is only tested.
- They end at what the server saves and at the sums. The page calls the same sums, but what it passes them, what it draws, and that it sends what was typed are only tested.

The compiler also checks two limits in package.stet. No change skips the rules' proofs, and apart from signing in, only src/people.stet looks up accounts, where the email addresses are.

## What's only tested
A *drawn run* is a test that takes steps at random. Some compare the server with a plain model of several banquets (src/whiteboard.tests), through every kind of change, with days passing, restarts and people changing their names. They cover the following:
- That the other changes to banquets, menus and preparations are accepted when they should be, and saved as they were asked for, and what a copy has, including its links.
- That a banquet's menus have different names, and so do its preparations.
- That only saving the counts changes a menu's guests.
- The rest of what the history says, and which entry is the cooks' notice.
- The order of the list, the batches shown under each preparation, the list of banquets, and a cook's own batches.

Other drawn runs cover the following:
- That an invitation works just if its sender is known to have been a chef ever since.
- That after a slow save, each count's field has what was last entered, or else what was saved and a notice, and that the next save takes one press.
- That the forms for counts and preparations save what they show, while someone else changes the menus or the other preparations.
- That a chain of four at the limit can have every batch thrown out, and still be worked out.
- That no screen says all is well while some guests have nothing listed, or while a batch is to check, and that each gives the right number to check.
- Which version of a preparation "Reuse" offers, even once that has been taken off or renamed.
- That both searches ignore spacing and invisible characters, and that "Reuse" offers a whole name first and counts what it leaves out.

A *scene* is a test that plays written steps on the real server and page, with a simulated network, disk and clock. Scenes cover the following:
- Everything on the page, including the figures that it shows, the preview of a count, which cards are waiting for a base, and the question before a menu is removed.
- That "My batches" leaves out a disabled cook's claim when it suggests giving one back.
- Signing in, invitations, the refusal of a request to join, which role each person has, and that a free name is accepted.
- Typing in the other forms while they're being saved.
- Cooks whom an earlier release disabled, and the invitations and notes that it saved.
- That strangers and people who have left get nothing, and that each role is refused what isn't theirs. These tests find the routes by themselves.
- That only chefs can tell someone's email address, from any reply or refusal.
- People acting at once, screens that are out of date, lost replies, crashes and restarts. The usual tests try each race in only about ten orders, and `stet test --for 5m` tries more.

No table is private, since everyone who is invited sees all of the kitchen's rows.
