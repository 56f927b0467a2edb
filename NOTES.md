# Notes

## What must always hold
1. The fader under my finger keeps its channel, and its motor leaves me alone until I let go,
   whatever I add, remove or regroup.
2. Only a held fader, a set, a trim or a scene changes a value, and a trim changes only that of the
   channel that it names. So paging, pinning, linking, opening a group, adding, removing and
   regrouping never do.
3. A motor's own movement never changes a value, on hardware that cuts its motor on touch, with one
   exception. Its last report counts as the hand's if it comes just after a touch, and is within a
   hundredth of the travel of where the fader is expected, or at any distance if motors are trusted.
4. Linked channels get their exact differences back after I push them against a limit and return.
   Channels that stay linked with each other keep them, whatever I link, add, remove or regroup,
   until a scene changes them. A trim never links or unlinks anything, and changes only the
   differences between its own channel and the rest, unless it leaves no room for what's hidden.
5. A value never leaves its channel's range, and I'm told of every value that the desk changes.
6. A fader that nobody holds shows the right channel, at the right position, under the right label.
7. An event that's refused changes nothing, and uses up no channel number. A trim is refused only
   when a set would be.
8. A small movement of my hand never makes a large change, on the scale of the channel that I hold.
   Nor does catching a fader, wherever it is, unless I chose to trust the motors.
9. A fader that's in place, on a channel that isn't linked, takes it smoothly to both ends of its
   range, even the end where it started, if its first report counts.
10. When I move a channel's fader away from a limit, that channel or one linked with it follows at
    once, unless another hand leads them or the channel has been removed.
11. Going back to a move's anchor gives the held channel exactly its old value, except for a move
    from an end.
12. A removed channel never comes back: no change is reported for it, no free fader shows it, and its
    number is never given to another.

## Other rules

### Hands and moves
- A change made elsewhere reaches a channel that someone is holding, and the motor waits.
- Touching a fader that's already held begins no new hold.
- Until a new desk has sent a fader anywhere, it expects that fader at its channel's value.
- A move begins with the first report that counts and is somewhere new. No other takes the lead.
- A move's whole change is at most twice the held channel's range, times the steps from its anchor,
  divided by the whole travel. That holds even if motors are trusted.
- That limit and the scale round to the nearest, and an exact half to the even number. So if `top` is
  odd, a value just half a step below it is shown a step down, and isn't at the end.
- A move from an end is one that begins in place at an end of the travel, on a channel that isn't
  beyond a limit. Its values and its steepness count from that end of the range. On a fader of 127
  steps, a lamp at 1 of 255 goes out when it's pushed up and pulled back, but not when it's touched.
- A move that carries on keeps its lead, and gives its channel the same values as without the event.
  Its partners follow from their new values.
- A trim, a scene or a change of links also ends a move in two cases at a limit: if it changes how
  far the held channel is beyond one, or if the move would then have begun with its whole link
  beyond one.
- A fader that's holding a removed channel keeps its label until the release, but changes nothing
  and holds up no other hand.

### Links at a limit
- A linked channel that was pushed beyond a limit stays at that limit until it has been brought back
  as far, even by its own fader. The others in the link start moving at once.
- Unlinking a channel forgets how far beyond a limit it was, and so does a trim that changes its
  value. Removing a channel counts as unlinking it.
- Linked channels that are all beyond a limit, as when the one that pushed them has left, are first
  brought back until the nearest is just at it. That's so for a move, for a trim, and for those that
  a `:link` names from each old link. So one that's named without its old partners joins at its value.
- A link that could never all be in range is refused with `:too_far_apart`, which names two channels
  that couldn't. Push a pair at 50 and 70 up to 100 and 100, and it can be linked with a channel at
  20, but not with one at 19.
- A trim leaves its channel's partners as far beyond a limit as they were. If the link could then
  never all be in range, they are brought back together, just as far as that takes. If that would
  change a value, there's no room. Fade out 50, 70 and 60, and trim the first to 90: the other two
  are still 10 apart, but with 91 they come back up level. A pair always has room, and so has a link
  with no channel beyond a limit.

### Groups
- A group's fader is a channel with a value of its own, and moving it doesn't change its members'
  values. Combining the two is the job of the sound or lighting engine.
- A spill shows its group's master only if that is pinned, or is listed among its own members.
- A member that's listed twice in a group is shown twice.
- A channel can't be added before itself, though it can be its own member.

### Pages and pins
A *view* is the list of all channels or an open group's list, whether it's showing or is waiting
under a spill.

- The pages have every channel that isn't pinned, including groups and their members. A new desk has
  them in the order of their numbers. The last page may be partly empty.
- A channel can be on two faders, if it's held on one or pinned to both. The free one follows.
- Pinning a channel to the fader that it's on moves no other channel, unless that would leave the
  page empty, the channel is only there because it was held through a change of page or pin, or the
  open group lists it twice.
- When a view's list changes, one that was showing its start still does. Any other begins with the
  same unpinned channel, or if that has left, the next unpinned one from the old list that's still
  there, or else shows its last page. Repeated listings are matched in order: the second with the
  second, and so on. The view keeps its place among the pinned channels too, as far as it can.
- A view that's waiting under a spill is taken to begin where it would if it were gone back to now.
- While every fader is pinned, a view still keeps its place, and its last page is the end of its list.
- If an unpin lets a view fit on the faders, pinning again goes back to the place that was left,
  unless the view's list has changed meanwhile.
- A channel that was pinned where it was is there on the unpin, after any change earlier in the list
  than its page, or later than the channel itself, even if the pin emptied its page. The faders go
  back among the earlier channels if that's what it takes. This goes for the view that it was pinned
  in, even under a spill. The place can't be kept, and the unpin is like any other, if:
  - the view was showing its start when its list changed, or it now fits on the faders
  - too few channels are left before it to fill the free faders on its left
  - the list has changed between the start of that page and the channel, or has gained or lost a
    later listing of the channel
  - the channel has left the list, or is still pinned to another fader
  - the page has been turned, the group closed, or another channel pinned to that fader.
- To an open group that doesn't list it, removing a pinned channel is just an unpin.
