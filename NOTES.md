# Notes

## Open questions about the spec
None.

## What must always hold
1. The fader under my finger keeps its channel, and its motor leaves me alone until I let go,
   whatever I add, remove or regroup.
2. Paging, pinning, linking and opening a group never change a value.
3. A motor's own movement never changes a value, on hardware that cuts its motor on touch, with one
   exception. Its last report counts as the hand's if it comes just after a touch, and is within a
   hundredth of the travel of where the fader is expected, or at any distance if motors are trusted.
4. Linked channels get their exact differences back after I push them against a limit and return.
   Channels that stay linked with each other keep them, whatever I link them with, until a scene
   changes them. A trim changes only those between its own channel and the rest, unless it leaves no
   room for what a limit is hiding.
5. A value never leaves its channel's range, and I'm told of every value that the desk changes.
6. A fader that nobody holds shows the right channel, at the right position, under the right label.
7. An event that's refused changes nothing, and uses up no channel number.
8. Unless I chose to trust the motors, catching a fader, wherever it is, never makes its value leap.
9. A small movement of my hand never makes a large change, on the scale of the channel that I hold.
10. A fader that's in place, on a channel that isn't linked, takes it smoothly to both ends of its
    range, even the end where it started, if its first report counts.
11. When I move a channel's fader away from a limit, that channel or one linked with it follows at
    once, unless another hand leads them or the channel has been removed.
12. A removed channel never comes back: no change is reported for it, no free fader shows it, and its
    number is never given to another.
13. Adding, removing and regrouping never change another channel's value, or the differences between
    channels that stay linked.
14. A trim changes no value but that of the channel that it names.
15. A trim never links or unlinks anything.
16. A trim is refused only when a set would be.
17. Going back to where a move last began gives the held channel exactly its old value, except for a
    move from an end.

## Other rules
- A change made elsewhere reaches a channel that someone is holding. The value changes, and the
  motor waits for the release. A set moves linked channels too, as a hand would, and a trim doesn't.
- A group's fader is a channel with a value of its own, and moving it doesn't change its members'
  values. Combining the two is the job of the sound or lighting engine.
- A set that changes a value in a link starts its move afresh, even if the held channel is beyond a
  limit and keeps its value. Removing a partner counts as unlinking that partner.
- Until a new desk has sent a fader anywhere, it expects that fader at its channel's value.
- The limit on a move's steepness rounds an exact half to the even number, as the scale does. So if
  `top` is odd, a value just half a step below it is shown a step down, and isn't at the end.
- A hand loses its lead when it lets go, when its move starts afresh, or when it's at an end and
  another hand takes over.
- A linked channel that was pushed beyond a limit stays at that limit until it has been brought back
  as far, even by its own fader. The others in the link start moving at once.
- Unlinking a channel while it's at a limit forgets how far beyond the limit it was. So does a scene
  that changes any value in its link, and a trim that changes its own.
- A trim leaves its channel's partners as far beyond a limit as they were. If the link could then
  never all be in range, they are brought back together, just as far as that takes. If that would
  change a value, the link forgets what's hidden instead.
- If a channel leaves a link and all the rest are beyond a limit, the nearest to its limit follows a
  fader at once, and they keep their differences. A trim, too, takes the nearest to be just at its
  limit. A move that began with all of those beyond a limit starts afresh.
- A channel can be on two faders, if it's held on one or pinned to both. The free one follows.
- A fader with no channel goes to the bottom, and has an empty label.
- A release is always followed by a motor command, and so is a change of channel.
- The page buttons stop at each end, and the last page may be partly empty.
- Pinning a channel to the fader that it's on moves no other channel, unless that would leave the
  page empty, the channel is only there because it was held through a change of page or pin, or the
  open group lists it twice.
- If an unpin lets all the open view's channels fit on the faders, they are all shown. Pinning again
  goes back to the place that was left, unless the view's list has changed meanwhile.
- The pages have every channel that isn't pinned, including groups and their members. They are in
  the order of their numbers, except that an added channel goes where it was asked to.
- A spill shows its group's master only if that is pinned, or is listed among its own members.
- A member that's listed twice in a group is shown twice.
- A group opens inside the innermost open group that holds it, and replaces any others. Spilling a
  group that's already open goes back to it. Closing a spill goes back to the page that was left.
- A view whose list changes keeps its place among the pinned channels too, as far as it can.
- A channel that was pinned where it was is there on the unpin, after any change earlier in the list
  than its page, or later than the channel itself. The faders go back among the earlier channels if
  that's what it takes. This goes for the view that it was pinned in, even under a spill. The place
  can't be kept, and the unpin is like any other, if:
  - the view was showing its start when its list changed, or it now fits on the faders
  - too few channels are left before it to fill the free faders on its left
  - the list has changed between the start of that page and the channel, or has gained or lost a
    later listing of the channel
  - the channel has left the list, or is still pinned to another fader
  - the page has been turned, the group closed, or another channel pinned to that fader.
- A view that's waiting under a spill is taken to begin where it would if it were gone back to now.
- While every fader is pinned, a view still keeps its place, and its last page is the end of its list.
- To an open group that doesn't list it, removing a pinned channel is just an unpin.
- A channel can't be added before itself, though it can be its own member.
