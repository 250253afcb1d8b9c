# Reviews

## 2027-01-09, at e226a1b
One bug, in the form for the counts. I found none in the sums, in removing a menu, or in who may do what.

### Bug: a count that's typed during a slow save is joined onto the old one
- **Input.** Load the sample, and open Guest counts on a connection that takes 1.5 s to answer. Change Short rib to 90, and press "Save counts". Before the answer comes, select Halibut's 46, by clicking or with Tab, and type 40.
- **Right answer.** Halibut's field has 40, as it does on a fast connection, since NOTES.md says that typed counts stay until they're saved or discarded. It would also do to keep 46 and say that the typing wasn't taken, as the page does if Backspace or Enter was pressed too.
- **What it did.** When the answer came, the field had **4640**, and the only message was "The kitchen has the new counts." The preview showed 4,757 guests and 643 more batches. The next "Save counts" said "this has changed since you opened it", though nobody else had changed anything, and the press after that saved 4,640 guests. Typing 95 over Short rib's 90 gives 9095 in the same way.

I saw that in Chromium on the built server. A scene joins the numbers too, also if the save was made offline. With `k = gala()` and `tab = k.open(k.chef, "counts")`, this leaves "2240" in the field for Fish:

    tab.type("Guests for Beef", "60"); tab.set_network(:late_request(5s)); tab.click("Save counts")
    tab.type("Guests for Fish", "40"); wait(30s)

### For the owner to decide
These follow README.md and NOTES.md, but could hurt someone. I tried each.
1. **Removing a menu can take an allergy note out of "Reuse".** List Chowder on one banquet, copy that, add "Contains shellfish" on the copy, and copy the copy. Now remove Fish from the middle banquet, which takes its Chowder off. "Reuse" goes back to the first Chowder, with no note and no warning, though the newest banquet still has the note.
2. **A copy of an old banquet has its old notes.** Copying that first banquet gives a Chowder with no note, and nothing says that a newer one was written.
3. **A cook can clear their own batch to check.** After a banquet was put off by four weeks, "Not made yet" and then "Mark made" cleared the warning with no chef's say. And "Not made yet" and then "Give back" drops a made batch without adding what it took to its base's lost portions.
4. **A preparation that has batches stays when its menu goes, and the chef isn't told.** The ticket has no such exception. With one Soup claimed, removing Fish asked nothing, and left Soup on the list and its Fumet with "1 to start". Soup's note then can't be edited without ticking a menu or preparation that doesn't use it.
5. **A base's batch that's thrown out stops counting in full,** even if the batches that used it are made. So the list asks for stock that nothing will use.
6. **Names can look alike.** Cy could take the name "bо", with a Cyrillic о, beside "bo". The list and the history then seem to show Cy's batches and changes as Bo's.

### What I tried
- 3,600 random steps on the built server, against a model of my own: menus, bases, counts, claims, losses and 229 removals of menus, with four kills and restarts. On 108 of those lists, I also compared each card's figures and each menu's room in Chromium. All agreed.
- While the question about a menu was open: a restart, a late or repeated request, going offline, and the menu being renamed or the banquet moved or canceled. Also removing a menu while another chef edits one of its preparations.
- Unsaved counts through a reload, a copy, a cancellation, and menus coming and going. Odd numbers and names, and dates from the year 227 to 20270.
- A stranger, a cook making a chef's calls, a repeated claim, double taps on a phone, and 20 claims at once for the last batch.
- A chain just under the limit, which was exact on the page. A banquet of 20 menus, 300 preparations and 2,000 batches opened in about 2 s, and removing one of its menus took 41 ms.

I didn't try an upgrade from an earlier release's data, or a real mail relay.
