# Notes

## Open questions about the spec
None.

## Rules that must always hold
Who may do what:
- Only people whom a chef has invited get in. They all see every banquet, and only chefs see email addresses.
- An invitation that hasn't been accepted is withdrawn when the chef who last sent it is disabled or demoted, whichever release sent it. So one whose sender wasn't recorded is withdrawn when the server starts.
- Nobody takes a name that another account has, even an invited or disabled one.
- Only a coordinator or a chef adds or changes a banquet, its menus or its guest counts.
- Only a chef lists, changes or removes a preparation, or clears its lost portions.
- Only a cook or a chef claims a batch, and only in their own name.
- Only its cook or a chef marks a batch made, gives it back or throws it out.
- Only a chef says that a batch is still good, and only for a move that they've seen.

The list:
- The batches still needed are a preparation's portions, rounded up to whole batches, minus those claimed or made. That's never below zero.
- Its portions are those for all its menus together, plus its amount for every batch that uses it, plus what's lost. So a base's batches, started and still to start, hold enough for all of those, and one fewer to start wouldn't.
- No preparation goes into itself, directly or through others, even if two chefs save at once.
- Claiming a batch or marking it made never changes how many portions of any base are wanted.
- A preparation that has no batches has no lost portions.
- A count's field never holds a number that nobody entered or saved.
- Nothing that's saved stops a screen from opening, and a cook can always mark, give back or throw out their batch.
- Nobody claims a batch that isn't needed, so two cooks can't both take the last one.
- A lower guest count never erases a cook's claim. No change to a banquet, its menus, its counts or its preparations touches a batch.
- A batch keeps its size and its cook, and its preparation stays on the list, until it's given back or thrown out.
- The room shown for a menu is exact: that many more guests need no other batch, and one more does.
- Removing a menu takes off nothing that a remaining menu or preparation uses.
- Just the preparations that the question named are taken off with a menu, together with it or not at all.
- The preparations that stay when a menu is removed keep their portions and their batches to start.
- While any banquet lists a name, "Reuse" on a banquet without it finds it by that name, with the note that a chef last wrote under it.
- Nobody claims a batch for a banquet that's canceled or over.
- No screen calls a preparation or a banquet covered while it has a batch to check.
- Disabling someone, moving a banquet or renaming a preparation never removes a batch or changes the batches still needed.
- Every change to a banquet, a preparation or a batch is in the history, which is never rewritten.

## Other rules that a user would notice
- A guest gets one portion of a preparation, unless the chef gives their menu more, up to 100. A menu has at most 100,000 guests, and a batch makes at most 100,000 portions.
- A preparation is the *base* of the others on its banquet that are ticked on its form. One of their batches takes from 1 to 100,000 portions of it, and every batch counts, whether it's made, claimed, still to start, to spare or to check. A preparation needs at least one menu or preparation ticked.
- Those amounts can change after batches are started, and then apply to those too. Removing either preparation drops the link, and renaming keeps it. A link is part of the base, so changing it counts as an edit of the base.
- A chain of bases can be of any length, but README.md limits a banquet's portions. A count, an edit or a claim that would pass that limit is refused, saying why, and the preview of such a count says the same.
- Throwing out a made batch adds what it takes now to the *lost* portions of each direct base that has batches. Giving back a claim loses nothing. Lost portions stay, even if the link changes or goes, until the base's last batch goes or a chef clears them. A chef clears only the number that they saw, and the history records it.
- A base's card shows where its portions go, and no room of its own. The card of each preparation that uses it says what a batch takes.
- A card that would say "Covered" says "Waiting for Stock" instead if it has a claim that isn't made, and Stock is a base whose own card doesn't say "Covered", even if that's only waiting in turn. Waiting stops nothing.
- The list of banquets says how many batches are to start even if there are no guests, since a batch to spare still needs its base.
- "My batches" suggests giving one back only if, and by as many as, the batches that aren't to check are more than enough.
- Surplus counts claimed batches as well as made ones. "To spare" counts only whole batches.
- "Another" batch is one more than the list already has. With 50 guests and batches of 20, there's room for 10 more, whether or not anyone has started the three batches.
- To correct a batch size once a batch is started, the chef first gives back or throws out its batches.
- Demand isn't combined across banquets, even if two are on the same day. To cook for both at once, put their menus in one banquet.
- Each menu's room supposes that the other menus stay as they are, so menus that share a preparation share its room.
- No screen says that a banquet's guests are covered, or that everything is made, while a menu has guests and no preparations.
- A claimed batch that isn't made is *to check* while its cook is disabled, and its row says so. That ends when a chef gives it back, marks it made or enables the cook.
- When a banquet is moved to a later date, each batch that's already made is to check, and its row says so. That ends when it's thrown out or marked not made, or a chef presses "Still good", which the history records. Another move to a later date asks again. A move to an earlier date changes nothing, and nor does one that an earlier release saved.
- A batch to check counts in every figure. In an open banquet, its card and the list of banquets say "1 batch to check" to everyone, in place of "Covered" or beside whatever else they say. The preview of a count says so too. Its row isn't folded away, "Hide finished" keeps its card, and nothing says "Everything is made." In a banquet that's canceled or over, only its row tells of it.
- A batch that's given back or thrown out stops counting, and is needed again if the guests call for it. Marking one made can be undone.
- Before a preparation that has batches is renamed, the chef is asked whether to count them under the new name, unless the two count as the same. Declining saves nothing, and nor does agreeing if their number has changed meanwhile. The history gives both names for every rename.
- A claim is refused once if the chef has changed the preparation since the cook saw it.
- All of a banquet's counts are saved together, and never over a change that the person hasn't seen.
- Counts that are typed and not saved stay on that device, for that account, until they're saved or discarded.
- A form takes no typing while it's being saved, and the page then quotes what it didn't take. A password isn't quoted, so its form says so while it waits. Guest counts that are opened during a save wait for it.
- A banquet is over at noon UTC on the day after its date, when that day has ended everywhere. It can't be given a date that's over.
- Once a banquet is canceled or over, only its existing batches can change, and the portions that are lost with them. A canceled one can be restored until its date is over. No banquet is ever deleted.
- A banquet that's over can't be revived, even if its date was mistyped. A chef can copy it.
- A menu can only be removed when its count is 0.
- When a chef removes a menu, each preparation goes with it that had a use, and whose every use is that menu or a preparation that's going. Another menu is a use even with no guests. One that nothing used beforehand stays, and so do its bases. A coordinator's removal takes nothing off.
- A preparation that has batches claimed or made stays even if it was only there for that menu, and so do its bases. The question leaves them out, and the menu and the rest still go.
- The chef is asked first if any would go, with their names in the list's order. Agreeing removes nothing, and says why, if different ones would go by then, or one of them has been renamed. The history has the menu, and then each preparation.
- A banquet's menus have different names, and so do its preparations, ignoring case, spacing and invisible characters. So "Short rib" and "shortrib" are the same name.
- Only a chef copies a banquet or loads the sample. A copy has the menus and preparations, linked to each other in the same way, with every count at 0, no batches and nothing lost.
- A chef *writes* a preparation by adding it by hand, or by changing its name, note or batch size. For each name that some banquet lists, "Reuse" offers the note and batch size that were last written under it, even if that preparation has since been taken off or renamed. The name is spelled as on a banquet that still lists it. A copy, the sample or a change to only the menus, links and portions never displaces that, and "Reuse" brings no menus or links along. If there are only copies, it offers the last that was listed. So it does among those from an earlier release, unless their history shows which was written last.
- "Find a preparation" and "Reuse" find any part of a name, ignoring case, accents, spacing and invisible characters. Spaces alone are an empty search.
- "Reuse" offers up to eight matches, and says how many it left out. The one whose whole name was typed comes first, and the rest are in the order that they were listed.
- A new account needs no second chef's approval. Once its invitation is accepted, it stays even if the chef who sent that leaves. The other chefs see it under People, and can disable it.
- Anyone can change their own name, and the history shows people by their present names. An entry from an earlier release may still give a batch's cook by the name that they had then.
- People's names are compared as menus' are. Those who already share one may keep it, and an invitation can be sent again under its own. A chef who's added at start-up always gets in, as "Chef" or, if that's taken, "Chef 2" and so on.
