# faders
Maps a small bank of motorized faders onto many channels, with paging, pinning, group spill and linked moves. Channels and groups can change during the show. It never reassigns or drives a fader that someone is touching.

You pass in what happened, and get back value changes, motor targets and labels. The package uses no clock and no hardware, so it works with MIDI, OSC or a screen.

## Start
Add it to your program with `stet add PATH/TO/THIS/FOLDER desk/faders`.

```stet
import desk/faders { Channel, Desk, Surface, Update }

fn send(update: Update) {
  for change in update.changes { Console.print("channel {change.channel} = {change.value}") }
  for motor in update.motors { Console.print("motor {motor.fader} to {motor.position}") }
  for label in update.labels { Console.print("label {label.fader}: {label.text}") }
}

fn main() {
  channels = [
    Channel { label: "Left", low: 0, high: 255, value: 100 },
    Channel { label: "Right", low: 0, high: 255, value: 120 },
    Channel { label: "Wash", low: 0, high: 255, value: 255, members: [0, 1] },
  ]

  var desk = Desk.new(Surface { faders: 2, top: 1023 }, channels)
  send(desk.handle(:refresh))
  send(desk.handle(:link([0, 1])))
  send(desk.handle(:touch(0)))
  send(desk.handle(:move(0, 405)))  // A hold's first report has to be near the motor's 401.
  send(desk.handle(:move(0, 1023)))  // Both stop at 255.
  send(desk.handle(:next_page))  // Fader 0 is held, so it stays with Left.
  send(desk.handle(:move(0, 401)))  // They are 100 and 120 again.
  send(desk.handle(:release(0)))  // Fader 0 goes to Wash.
}
```

demo/main.stet is a longer sound check. Build it with `stet build demo/main.stet -o tmp/demo`, and run `tmp/demo`.

## Events
Faders, channels and pages are numbered from 0. `handle` fails with a `Problem` for a number that's out of range, a channel that has been removed, a spill of a channel that has no members, a value outside its channel's range, a link that would leave its channels too far apart, or an added channel that a new desk would refuse.

| Event | What it means |
|-|-|
| `:touch(fader)`, `:release(fader)` | A finger arrived or left. On release, the fader catches up with the page and the value. |
| `:move(fader, position)` | The hardware reported a position, from 0 to `top`. It changes a value only if the fader is held. |
| `:set(channel, value)` | A value changed elsewhere. It isn't reported back, but linked channels follow it and are reported. |
| `:trim(channel, value)` | The same for that channel alone. Nothing is reported, and it stays in its link. See When to trim and when to set, below. |
| `:recall(values)` | A scene from elsewhere, with a value for every number ever given. Those for removed channels are ignored, whatever they are. A link takes the scene's differences if any of its values changes. |
| `:rename(channel, label)` | A label changed elsewhere. |
| `:next_page`, `:previous_page`, `:go_to_page(page)` | Pages through all the channels, or through the open group. |
| `:pin(fader, channel)`, `:unpin(fader)` | Keeps a channel on a fader through pages and spills. The other channels are paged across the other faders. |
| `:spill(group)`, `:close_spill` | Shows a group's members, and goes back. A group is a channel that has `members`. |
| `:link(channels)`, `:unlink(channel)` | Has channels move together, with the differences that they have now. Each leaves the link that it was in. See Linking at a limit, below. |
| `:regroup(channel, members)` | Gives any channel a new list of members. With an empty list, it's a plain channel. |
| `:add(channel, before)` | Adds a `Channel`, unlinked and unpinned, with the number that `next_channel` gives. It may list that number as a member. In the pages it goes just before `before`, or last if that's `none`. Its value isn't reported back. |
| `:remove(channel)` | Takes a channel away for good. The others keep their numbers. See Changing channels and groups, below. |
| `:refresh` | Sends every label and every free fader's position again. |

To light buttons and fill displays, ask `value`, `members`, `channel_on`, `is_held`, `pinned_to`, `are_linked`, `open_group`, `page` and `page_count`.

## When to trim and when to set
Both are for a value that was changed elsewhere, and on a channel that isn't linked they are the same. On a linked pair at 50 and 60:

| You want to | Send | They are then |
|-|-|-|
| Move the whole link, and keep its balance | `:set(1, 55)` | 45 and 55, and the 45 is reported |
| Change the balance, or pass on levels that the engine gives one channel at a time | `:trim(1, 55)` | 50 and 55, and they move together from there |

A trim to the value that a channel has changes nothing. If you have all of a cue's levels at once, use `:recall`. A link in which it changes a value gets just the differences that the cue shows, and any other keeps what a limit is hiding.

**A trim keeps what a limit is hiding of the other channels.** Push a pair at 50 and 70 up to 100 and 100, and trim the first to 90: they are now 30 apart. If the link could then never all be in range, the others are brought back together as far as that takes, which changes no value.

**If that leaves no room, the link takes the differences that show,** as it does from a scene. So a trim is refused only when a set would be. Fade out three channels at 50, 70 and 60. Trim the first to 90, and the other two are still 10 apart, but trim it to 91, and they come back up level. That never happens in a pair, or while no channel in the link is beyond a limit.

## Changing channels and groups
**A removed channel** leaves the pages and every group, leaves its link as on an `:unlink`, and is unpinned. It's then like a channel that doesn't exist: events that name it are refused, and its `value` and `members` are `none`. Its number is never given again.

**A held fader** keeps its channel, even one that has left the open group, and catches up on release. A move under way carries on, unless its channel is removed, or an `:unlink` of the removed channel would start it afresh. A fader that's holding a removed channel keeps its number and label until the release, but changes nothing and holds up no other hand. So `channel_on` may give a channel that has no `value`.

**An open group** shows its new members at once, and closes if it's removed or left with none. Every other open group stays open, even one that was opened inside it, and closing that goes back to the nearest view that's still open. Giving a group the members that it already has changes nothing.

**The faders keep their place** in each view, which is an open group's list or the list of all channels, whether it's showing or is waiting under a spill. When a view's list changes:
- If it was showing its start, it still does.
- Otherwise it begins with the same unpinned channel, or if that has left, the next unpinned one from the old list that's still there. If there's none, it shows its last page.
- A member's repeated listings are matched in order: the second with the second, and so on.
- A view that fits on the faders is shown whole.

**A channel that was pinned where it was** is there on the unpin, after any change earlier in the list than that page, or an add at the end, unless the view was showing its start or now fits on the faders. That holds even if the pin emptied its page, so that the faders went back to the channels before. NOTES.md lists the other cases in which the place can't be kept, such as a turn of the page.

## Linking at a limit
A limit can hide a difference: a pair at 50 and 70 that's faded out shows 0 and 0. Channels that a `:link` names, and that were already linked with each other, keep their exact differences, including what's hidden. That holds for each old link that it draws on. **To take the differences that show, unlink first.**

If all the channels named from one old link are beyond a limit, they join as if the nearest were just at its limit. So a channel that's named without any of its old partners joins at its value.

If the new link's channels could never all be within their ranges at once with those differences, it's refused with `:too_far_apart(upper, lower)`, which names two that couldn't. On a range of 0 to 100, push that pair up to 100 and 100, and it can be linked with a channel at 20, but not with one at 19. A link that hides nothing is never refused for this.

## How far a hand moves a value
A report can't say who moved the fader, so there are two limits.

**The first report of a hold.** The desk expects a fader to be at its last report or its last motor target, whichever came later. If the first report after a touch is within a hundredth of the travel of there, rounded up to whole steps (11 of 1023), it's the hand's move from there. If it's further off, it changes no value, takes no lead from another hand, and only says where the fader is. Later reports in that hold are the hand's, however far they go. Touching a fader that's already held begins no new hold.

**The steepest move.** A held fader that's out of place carries on from its value, and the travel that's left covers the range that's left. But the change since the move began is at most twice the held channel's range, times the steps from where it began, divided by the whole travel, rounded to the nearest value. Linked channels move by that same amount. So a fader that's far out of place may not reach the end of its range until it's released and its motor has put it right. Going back to where the move last began gives exactly the value that it had, except for a move from an end.

**A move that runs out of range.** If a move began out of place, and a report below its start leaves the held channel at its low limit, the move begins again from there, and likewise at the top. The hand keeps its lead. So if a cue puts a lamp out while you hold its fader at the top, pull down as far as you like, and it comes up as soon as you push.

**A move from an end.** On a fader of 127 steps, a lamp at 1 of 255 has its fader at the bottom. When a move begins at an end of the travel, and that's where the motor would be sent for the channel's value, it counts as beginning from that end of the range. So going back there puts the lamp out, and the limit on steepness is counted from 0. Linked channels move by the same amount. This doesn't apply to a channel that's beyond a limit, and a touch or a report of the same position changes nothing.

**Several hands.** If they hold one channel or linked ones, the first to move leads, and the others change nothing. But a hand whose fader is at an end of its travel holds up no other. Another hand's next report that counts, and is somewhere new, takes the lead and begins a move from where its fader was, which ends the first hand's move.

**Changes from elsewhere.** A move carries on through a trim or a scene that leaves the held channel's value alone, and through a link or an unlink that names it and leaves it the same partners. The hand keeps its lead, its channel gets the same values as without the event, and partners follow from their new values. The move starts afresh only if the event changes how far the held channel is beyond a limit, or if it would then have begun with its whole link beyond one.

## Connecting it
- **Values** are signed 32-bit whole numbers in your own unit, such as DMX levels or tenths of a decibel. They are spread evenly along the fader. For an audio taper, convert positions on their way in and out.
- **The faders have to sense touch.** One that's moved without a touch looks like a motor, and is ignored. If the hardware is unplugged, release its held faders, and refresh when it's back.
- **Set `trust_motors: true` in `Surface` only for sliders on a screen,** which are always where they were sent. The first report of a hold then counts however far off it is, and the limit on steepness still applies. With real motors leave it off, or catching a fader can make its value leap.
- **Don't pass the engine's echoes of your own changes to `:set` or `:trim`.** An echo of the present value does nothing, but a late one looks like a new change.

## Limits
- **The hardware has to cut its motor on touch.** Every report after a hold's first is taken for the hand's, so a motor that runs on under a finger changes the value.
- **A motor's last report can count as the hand's,** even on such hardware, if it comes just after a touch and is within a hundredth of the travel of where the fader is expected. Page a fader of 1023 steps to a lamp at 0 of 255, and touch it just before it lands. A report of 10 lights the lamp at 2, while one of 12 leaves it out.
- **A flick may stop short of the end,** if its first report is too far off to count. On a fader of 1023 steps, a lamp at 25 of 255 has its fader at 100. Reports of 20 and 0 leave it at 15, and the motor lifts the fader again on release.
- **A trembling finger can take the lead.** One step is enough, if no other hand is moving that link or the leader is at an end. The others then change nothing until it lets go or reaches an end.
- **A hand that reaches the end before the leader may leave its lamp on.** Fade out a pair at 50 and 70 with the first leading. If the second fader gets to the bottom first, they end at 0 and 20. If it's nearly there, the limit on steepness may stop it short too.
- **Linked channels move by the same amount, whatever their ranges.** A few steps of a 16-bit channel take an 8-bit one through its whole range, so link only channels that share a unit and have similar ranges. If the ranges are very different, the narrow channel's fader may move only its partner. Link a level of -900 to 100 with a gain of -120 to 120, both at 0, and fade the level out. The whole travel of the gain's fader then leaves the gain at -120, and raises the level to -420.
- **Setting a channel that's beyond a limit restores its link's differences at once.** If a pair at 10 and 90 has been pushed to 100 and 100, setting the second to 99 drops the first to 19.
- **The faders may be between two pages** after a pin, an unpin or a change to a view's list. The next page may then repeat some channels, and `page` gives the earlier of the two. So it may be 0 while there are channels to go back to: don't disable the back button by it.
- **An event takes time in proportion to the channels times the faders.** We measured about a microsecond for 100 channels on 8 faders, and 2 ms for 65,536 on 64. An `:add` or a `:remove` took up to 7 microseconds on the first desk, and 8 ms on the second. A `:remove` also reads every group's members.
- **A removed channel still takes some memory,** and still counts toward the time of moves, links, trims and scenes.

## What's proved
These hold for any desk and any events. The claims are on `Desk.new` and `Desk.handle`, and those about several events in a row are in proved.stet.

A *move* is the travel of one hand on a held fader, counted from where it began. A fader is *in place* if it's where its motor would be sent. A channel is *clear of its limits* if its value is at neither end of its range.

**Hands**
- A fader is held from its touch to its release. Meanwhile it keeps its channel and gets no motor command, whatever is added, removed or regrouped.
- The desk expects a fader at its last report or motor target. A move begins from there, with the first report that counts and is somewhere else. But a report changes nothing while another hand has a move under way in that link and isn't at an end of its travel, or if the channel has been removed. If that hand is at an end, its move ends as the new one begins.
- A move starts afresh when its channel is removed, when a `:link` or an `:unlink` names it and gives it other partners, or when a `:set` changes a value in its link. It also does when a trim, a scene or a change of links alters its channel's value or how far that is beyond a limit, or leaves a link that would all have been beyond a limit as the move began. Nothing else interrupts it, apart from a release or losing the lead.
- A move never begins with every channel in its link pushed beyond a limit.
- A move that began out of place begins again at any report that's below its start and leaves its channel at its low limit, or above it at the high one. No other move begins again.
- Going back to where a move last began gives its channel exactly the value that it had, whatever the move has carried on through. The only exception is a move from an end, as above, which gives its channel that end's value.
- Going back to where a move first began gives the linked channels their old values too, with the same exception. This stops when the move begins again or loses the lead, or at a release, a `:set`, a `:trim` or a scene that changes the link, or a `:link`, `:unlink` or `:remove` that names one of its channels.
- No report changes a value by more than twice what its steps are worth on the held channel's scale, plus one for rounding. The steps are counted from where the desk expected the fader.
- Unless motors are trusted, a hold's first report changes nothing if it's more than a hundredth of the travel off, whatever else happens between the touch and that report. So wherever a fader is caught, that report does no more than a hand could in a hundredth of the travel. Later reports are taken for the hand's, even if the motor made them.
- A fader that's in place takes its channel to both ends of its range, even the end where it started, once it has moved. The channel has to exist, with no link and no other hand moving it. This covers a touch and then only that fader's reports, of which the first counts.

**Values and links**
- A new desk has the ranges, values, labels and groups that you described, with nothing linked, held or pinned. Ranges never change, and only `:rename` changes a label.
- Only a held fader's move, `:set`, `:trim` and `:recall` can change a value. So pages, pins, spills, linking and the moves of untouched faders never do, and nor does regrouping, or adding or removing another channel.
- A move or a `:set` reaches only its channel and those linked with it.
- A `:trim` changes no value but its own channel's, reports no change, and never links or unlinks anything. One to the value that the channel has leaves every channel and move as it was.
- Values stay in their ranges. `:set`, `:trim`, `:recall` and `:add` give the values that they name, except to a removed channel, and an update's changes are exactly the other values that changed. So an engine that applies them, and forgets the channels that it removes, always has the desk's values.
- The channels that a `:link` or an `:unlink` names are then linked with each other and with no others. One that's added or removed is linked with no other. The rest stay linked as they were.
- Channels that stay linked with each other keep their exact differences through every event, including what a limit is hiding, except for a scene that changes a value in their link, a `:trim` that changes one of the two, or a `:trim` in their link that leaves no room for what's hidden.
- A `:link` gives its channels the differences that Linking at a limit describes. A scene that changes a value in a link gives it the scene's differences. A `:trim` that changes a channel gives it the difference that shows from each partner that's clear of its limits. One that leaves no room gives the whole link the differences that show.
- Two channels show exactly the difference that they were given whenever both are clear of their limits. If one is back at the value that it had then, and is clear of its limits, the other is back too. This lasts until a `:link` names just one of the two, an `:unlink` or a `:remove` names either, a `:trim` changes either or leaves their link no room, or a scene changes a value in their link.

**Changing channels and groups**
- An added channel is as you described it, and has the next number. Nothing else uses up a number. It goes just before the channel that you name, or last, and the other channels keep their order through every event.
- A removed channel never comes back. It has no value, no change is reported for it, no free fader or pin has it, and its number isn't given again.
- A channel's members change only as a `:regroup` says, or by losing one that's removed. The list of all channels has each one that exists exactly once, and an open group's list is always its present members.
- An `:add`, a `:remove` or a `:regroup` closes just the groups that are removed or left with no members. The others stay open in the same order, and each view keeps its place among the unpinned channels, as above. Giving a group the members that it has leaves every channel and view as it was.

**The surface**
- A free fader has its pin. The other faders have the open view's unpinned channels in order, from the start of the page. A held fader isn't skipped, so the channel that belongs on it waits for the release.
- `:go_to_page` goes to that page, `:next_page` to the next whole page, and `:previous_page` to the page with the channel just before those shown. While some fader isn't pinned, each channel of the view is on some page, and if there's only one page, that's the one shown, from its start.
- Only `:pin`, `:unpin` and the removal of its channel change a pin. A pin or an unpin opens and closes no group.
- A group opens inside the innermost open view that holds it, or is gone back to if it's open. Closing it goes back to the nearest open view outside it, which has kept its place.
- A motor is sent only to the nearest step to its channel's value, or to the bottom if it has no channel. From a `:refresh` on, hardware that obeys every update has the right label on each fader, and the right target on each free one. Whether a motor gets there is up to the hardware, and a fader that's knocked without a touch isn't sent back.

**Refusals**
- An event is refused just for the reasons above, or a scene of the wrong size, and then nothing changes. A link that hides nothing is refused only for a channel that doesn't exist. A trim is refused just when a set would be. A description is refused just for an empty range, a value outside its range, or a member that doesn't exist.
- No index or sum in the package can fail, apart from the counts of links and channels, which no real desk could exhaust.

## What's only tested
- Exactly how far a hand moves a value within the limits above, how that's rounded, how soon a channel or its link follows a fader that's moved away from a limit, and that a value never moves against the hand.
- How far beyond a limit a trim leaves its partners if none is clear of its limits, and so whether a move on one of them carries on. Also that a hand can't tell a trim from a set on a channel that isn't linked.
- Where the page starts after a pin or an unpin, and so when pinning a channel where it is moves no other. That includes a channel's being there on the unpin after a view's list has changed, which tests/unpinning.tests tries on random layouts.
- That nothing is sent twice or without need, the order of an update's lists, and which `Problem` a refusal gives.

tests/agreement.tests compares each answer with that of a plain model, in long sessions on random desks, where channels are also trimmed, added, removed and regrouped under several hands. It sees that an event is refused, and the example tests say with which `Problem`. tests/sessions.tests plays generated sessions, with several hands at once, against a simulated surface whose motors take time and get caught part of the way. Its channels and groups are fixed. tests/carrying_on.tests sets a move among trims, scenes and links beside the same move without them. The package hasn't been tried on real hardware.

## What's checked at run time
That a `Surface` has at least one fader and one step, and that its `top` and a `Channel`'s numbers fit in 32 bits, is checked when you build them, and a bad one panics.
