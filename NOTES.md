# Notes

## Open questions about the spec
None.

## Rules that must always hold
Who may do what:
- Only people whom a chef has invited get in. They all see every banquet, and only chefs see email addresses.
- An invitation that hasn't been accepted is withdrawn when the chef who last sent it is disabled or demoted, whichever release sent it.
- Only a coordinator or a chef adds or changes a banquet, its menus or its guest counts.
- Only a chef lists, changes or removes a preparation, or clears its lost portions.
- Only a cook or a chef claims a batch, and only in their own name. Only its cook or a chef marks it made, gives it back or throws it out.
- Only a chef says that a batch is still good, and only for a move that they've seen.

The sums:
- A preparation's portions are those for all its menus together, plus its amount for every batch that uses it, plus what's lost. The batches still needed are those portions, rounded up to whole batches, minus those claimed or made, and never below zero.
- Claiming a batch or marking it made never changes how many portions of any base are wanted.
- The room shown for a menu is exact: that many more guests need no other batch, and one more does.
- No preparation goes into itself, directly or through others, even if two chefs save at once.
- A preparation that has no batches has no lost portions.

Batches:
- Nobody claims a batch that isn't needed, so two cooks can't both take the last one. Nor does anyone claim one for a banquet that's canceled or over.
- A batch keeps its size and its cook, and its preparation stays on the list, until it's given back or thrown out. No change to a banquet, its menus, its counts or its preparations touches a batch, and nor does disabling someone. A move, a rename or a disabling doesn't change the batches still needed either.
- No screen calls a preparation or a banquet covered while it has a batch to check.

The rest:
- Nobody takes a name that another account has, even an invited or disabled one. A banquet's menus have different names too, and so do its preparations. Case, spacing and invisible characters don't count, so "Short rib" and "shortrib" are the same name. People or preparations that already share a name may keep it, and an invitation can be sent again under its own.
- While any banquet lists a name, "Reuse" on a banquet without it finds it by that name. It offers the note and batch size that a chef last *wrote* under that name, even if that preparation has since been taken off or renamed. A chef writes a preparation by adding it by hand, or by changing its name, note or batch size, and in no other way.
- Removing a menu takes off just the preparations that the question named, together with it or not at all. It takes off nothing that a remaining menu or preparation uses, and those that stay keep their portions and their batches to start.
- A count's field never holds a number that nobody entered or saved.
- Nothing that's saved stops a screen from opening, and a cook can always mark, give back or throw out their batch.
- Every change to a banquet, a preparation or a batch is in the history, which is never rewritten.

## Other rules that a user would notice
Banquets and counts:
- A menu has at most 100,000 guests, and a batch makes at most 100,000 portions. A guest gets one portion of a preparation, unless the chef gives their menu more, up to 100.
- Demand isn't combined across banquets, even if two are on the same day. To cook for both at once, put their menus in one banquet.
- A menu's room counts the batches that are still to start, so 50 guests and batches of 20 leave room for 10 whether or not the three are started. It supposes that the other menus stay as they are, so menus that share a preparation share its room.
- Counts that are typed and not saved stay on that device, for that account, until they're saved or discarded. The preview of a count that would pass the limit on portions says so.
- While a form is being saved, the page quotes any typing that it didn't take. A password isn't quoted, so its form warns while it waits. Guest counts that are opened during a save wait for it.
- Only a chef copies a banquet, even one that's over, or loads the sample. A copy has the menus and preparations, linked in the same way, with every count at 0, no batches and nothing lost.
- Before a menu is removed, the chef is asked about any preparations that would go, with their names in the list's order. If those have changed by the time they agree, the page says so. Another menu is a use even with no guests. The history has the menu, and then each preparation.

Preparations and bases:
- A preparation needs at least one menu or preparation ticked. A batch takes from 1 to 100,000 portions of a base on its own banquet, and a new amount applies to the batches that are already started too.
- Removing either preparation drops their link, and renaming keeps it. A link is part of the base, so changing it counts as an edit of the base.
- A base's card shows where its portions go, and no room of its own. The card of each preparation that uses it says what a batch takes.
- Before a preparation that has batches is renamed, the chef is asked whether to count them under the new name, unless the two count as the same. Declining saves nothing.
- "Find a preparation" and "Reuse" find any part of a name, ignoring case, accents, spacing and invisible characters, and spaces alone are an empty search. "Reuse" offers up to eight matches, and says how many it left out. The one whose whole name was typed comes first, and the rest are in the order that they were listed.
- "Reuse" spells a name as on a banquet that still lists it, and brings no menus or links along. Where no chef is known to have written under a name, it offers the last that was listed. One from an earlier release comes before a later copy, and that release's history decides if it shows which was written last.

Cards and batches:
- Surplus counts claimed batches as well as made ones. "To spare" counts only whole batches.
- A card that would say "Covered" says "Waiting for Stock" instead if it has a claim that isn't made, and Stock is a base whose own card doesn't say "Covered", even if that's only waiting in turn. Waiting stops nothing.
- No screen says that a banquet's guests are covered, or that everything is made, while a menu has guests and no preparations.
- The list of banquets says how many batches are to start even if there are no guests, since a batch to spare still needs its base.
- A disabled cook's claim stops being to check when a chef gives it back, marks it made or enables the cook. A batch that was made before a move stops when it's thrown out or marked not made, or a chef presses "Still good". Each move to a later date asks again. A move to an earlier date never asks, and nor does one that an earlier release saved.
- The row of a batch to check says why. In an open banquet, its card, the list of banquets and the preview of a count also say "1 batch to check" to everyone, beside any batches to start. Its row isn't folded away then, "Hide finished" keeps its card, and nothing says "Everything is made." In a banquet that's canceled or over, only its row tells of it.
- "My batches" suggests giving one back only if, and by as many as, the batches that aren't to check are more than enough.
- A claim is refused once if the chef has changed the preparation since the cook saw it.

People:
- Once an invitation is accepted, the account stays even if the chef who sent it leaves.
- Anyone can change their own name, and the history shows people by their present names. An entry from an earlier release may still give a batch's cook by the name that they had then.
- A chef who's added at start-up always gets in, as "Chef" or, if that's taken, "Chef 2" and so on.
