# Reviews
Nothing below is still open. The four bugs are fixed, and so is the note that left "Reuse". The owner let the other cases stand, and README.md gives them as limits.

## 2027-01-09, at e226a1b
One bug, in the form for the counts. I found none in the sums, in removing a menu, or in who may do what.

### Bug: a count that's typed during a slow save is joined onto the old one
- **Input.** Load the sample, and open Guest counts on a connection that takes 1.5 s to answer. Change Short rib to 90, and press "Save counts". Before the answer comes, select Halibut's 46, by clicking or with Tab, and type 40.
- **Right answer.** Halibut's field has 40, as it does on a fast connection, since NOTES.md says that typed counts stay until they're saved or discarded. It would also do to keep 46 and say that the typing wasn't taken, as the page does if Backspace or Enter was pressed too.
- **What it did.** When the answer came, the field had **4640**, and the only message was "The kitchen has the new counts." The preview showed 4,757 guests and 643 more batches. The next "Save counts" said "this has changed since you opened it", though nobody else had changed anything, and the press after that saved 4,640 guests. Typing 95 over Short rib's 90 gives 9095 in the same way.

I saw that in Chromium on the built server. A scene joins the numbers too, also if the save was made offline. With `k = gala()` and `tab = k.open(k.chef, "counts")`, this leaves "2240" in the field for Fish:

    tab.type("Guests for Beef", "60"); tab.set_network(:late_request(5s)); tab.click("Save counts")
    tab.type("Guests for Fish", "40"); wait(30s)

### For the owner to decide
These follow README.md and NOTES.md, but could hurt someone. I tried each.
1. **Removing a menu can take an allergy note out of "Reuse".** List Chowder on one banquet, copy that, add "Contains shellfish" on the copy, and copy the copy. Now remove Fish from the middle banquet, which takes its Chowder off. "Reuse" goes back to the first Chowder, with no note and no warning, though the newest banquet still has the note.
2. **A copy of an old banquet has its old notes.** Copying that first banquet gives a Chowder with no note, and nothing says that a newer one was written.
3. **A cook can clear their own batch to check.** After a banquet was put off by four weeks, "Not made yet" and then "Mark made" cleared the warning with no chef's say. And "Not made yet" and then "Give back" drops a made batch without adding what it took to its base's lost portions.
4. **A preparation that has batches stays when its menu goes, and the chef isn't told.** The ticket has no such exception. With one Soup claimed, removing Fish asked nothing, and left Soup on the list and its Fumet with "1 to start". Soup's note then can't be edited without ticking a menu or preparation that doesn't use it.
5. **A base's batch that's thrown out stops counting in full,** even if the batches that used it are made. So the list asks for stock that nothing will use.
6. **Names can look alike.** Cy could take the name "bо", with a Cyrillic о, beside "bo". The list and the history then seem to show Cy's batches and changes as Bo's.

### What I tried
- 3,600 random steps on the built server, against a model of my own: menus, bases, counts, claims, losses and 229 removals of menus, with four kills and restarts. On 108 of those lists, I also compared each card's figures and each menu's room in Chromium. All agreed.
- While the question about a menu was open: a restart, a late or repeated request, going offline, and the menu being renamed or the banquet moved or canceled. Also removing a menu while another chef edits one of its preparations.
- Unsaved counts through a reload, a copy, a cancellation, and menus coming and going. Odd numbers and names, and dates from the year 227 to 20270.
- A stranger, a cook making a chef's calls, a repeated claim, double taps on a phone, and 20 claims at once for the last batch.
- A chain just under the limit, which was exact on the page. A banquet of 20 menus, 300 preparations and 2,000 batches opened in about 2 s, and removing one of its menus took 41 ms.

I didn't try an upgrade from an earlier release's data, or a real mail relay.

## 2027-01-09, a second review, at 2a646c5
Three more bugs: one after an upgrade, and two in finding a preparation by its name. I saw each on the built server, and the last two in Chromium. The code hasn't changed since the review above, so its bug is still open.

### Bug: a disabled chef gets back in by an invitation from before an upgrade
- **Input.** On the build of 4dba82f, the last release that didn't withdraw invitations, the chef Di invites alt@example.com as a chef, and keeps the link. Start this release on the same data, and have the first chef disable Di. Then use the link.
- **Right answer.** The link is refused, since NOTES.md says that an invitation is withdrawn when the chef who last sent it is disabled, with no exception for an earlier release. One that Di sent after the upgrade was refused.
- **What it did.** The link worked. The new account signed in as a chef, and disabled the first chef, who was then locked out.

This only affects a kitchen that upgrades from that release or the one before, and only for the week that a link lasts.

### Bug: "Reuse" can't find a preparation whose name is part of eight others
- **Input.** Load the sample, which has Red wine jus. On another banquet, list Lamb jus, Veal jus, Chicken jus, Duck jus, Madeira jus, Thyme jus and Port jus, and then Jus, with the note "Contains celery". On a third, press "Add preparation", and type `Jus` in "Reuse an earlier preparation".
- **Right answer.** Jus is offered, since that's its whole name, and README.md says that a chef can reuse earlier preparations.
- **What it did.** It offered just the other eight, with no sign that there were more. There's nothing more to type that would narrow the list, so Jus can't be reused. A chef who takes it for new types it again, without its note. Stock, after eight other stocks, went the same way.

### Bug: a space after a name makes both searches say that there's no such preparation
- **Input.** Load the sample. Type `Beurre blanc ` with a space at the end, as a phone's keyboard leaves after a suggested word, in "Find a preparation". Do the same in "Reuse" on another banquet.
- **Right answer.** Both find Beurre blanc, as they do without the space. NOTES.md counts names that differ only in spacing as the same.
- **What it did.** The list said "No preparation matches.", and "Reuse" said "None has that name."

### For the owner to decide
I tried each.
1. **A screen that's open through an upgrade can say "Covered" wrongly.** I left a cook's tab open from 37428ac, the release before bases, and then added Stock as a base of Jus on this one. The tab went on following the counts, but showed Stock as "0 portions" and "Covered" when 2 batches were to start. Two minutes later it still gave no warning, and it only asked for a reload when the cook pressed "Claim a batch". A screen on the kitchen's wall is never pressed.
2. **A stray click throws away a preparation's form.** Type "Contains nuts" in the note, and click beside the dialog or press Escape. It closes just as it does after Save, with no question, and the note is gone. A reload does keep the text.
3. **A printed list can be short without saying so.** With "jus" in "Find a preparation", the sample's print layout has one of its seven cards. It leaves out the search field that would explain why.
4. **Nobody on the page hears that an invitation bounced.** When the relay refuses the address, the invitation is accepted and the person stays "invited". Only the server's log tells of it.
5. **A cook who's made a coordinator keeps their claim, and it isn't to check.** Its card says "Covered", though "My batches" has gone from their header.

### What I tried
I looked where the review above didn't, and found nothing else wrong.
- Upgrades from four earlier releases, with tabs left open and forms half filled in. The banquet, its batches, its history and the accounts came through unchanged, and no old form dropped a link. Going back either started or was refused with a reason.
- A mail relay of my own, without TLS or a login, that refused, deferred and hung, with a kill while mail was waiting. The waiting invitations arrived and worked, and a withdrawn one wasn't sent. Also odd addresses, inviting an active or disabled account, a link at the end of its week, and ADMIN_EMAIL set to an existing account.
- Each of the store's files cut in half or missing, its folder reached through a link, and a second server on it. It either had the banquet intact or refused to start.
- 2,000 banquets with 100,000 preparations, and a history of 1,553 entries read page by page. Each list came in under 0.1 s, and a restart took 0.3 s.
- 49 pairs of an edit to a base and someone else's change to it meanwhile, in scenes. Each that I read kept both, asked which to keep, or was rightly refused.
- In Chromium: double clicks on "Mark made" and on copying a banquet, nine tabs at once, two people sharing a device, the server down for a minute, far time zones, and German and Arabic numbers.
- In scenes: a session that ends mid-form, "Mark made" while offline, and a screen that's left open until its banquet is over.

I didn't try backups, or a browser other than Chromium, and I didn't check README.md's account of what's proved again.
