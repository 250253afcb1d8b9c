# Notes

## Open questions about the spec
- **What is "another" batch while some are still needed?** We take it to be one more than the list already has. With 50 guests and batches of 20, there's room for 10 more, whether or not anyone has started the three batches. The other reading gives no room until all three are claimed.
- **Can the size of a batch change once one is started?** We refuse that, since the formula would recount food that's already in the pot at the new size. To correct a wrong size, the chef first gives back or throws out its batches.
- **Is demand combined across banquets?** No. Each banquet has its own menus, preparations and batches, even if two are on the same day. To cook for both at once, put their menus in one banquet.
- **Who frees the claim of a cook who has gone home?** A chef can, by hand, and the history says who did.

## Rules that must always hold
Who may do what:
- Only people whom a chef has invited get in. They all see every banquet, and only chefs see email addresses.
- Only a coordinator or a chef adds or changes a banquet, its menus or its guest counts.
- Only a chef lists, changes or removes a preparation.
- Only a cook or a chef claims a batch, and only in their own name.
- Only its cook or a chef marks a batch made, gives it back or throws it out.

The list:
- The batches still needed are the portions for all menus together, rounded up to whole batches, minus those claimed or made. That's never below zero.
- Nobody claims a batch that isn't needed, so two cooks can't both take the last one.
- A lower guest count never erases a cook's claim. No change to a banquet, its menus or its counts touches a batch.
- A batch that's been claimed keeps its size and its cook, and its preparation stays on the list.
- The room shown for a menu is exact: that many more guests need no other batch, and one more does.
- Nobody claims a batch for a banquet that's canceled or over.
- Every change to a banquet, a preparation or a batch is in the history, which is never rewritten.
