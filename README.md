# faders
This package lets a few motorized faders control many channels, as on a sound or lighting desk. It pages the channels across the faders, pins those that you want to keep at hand, opens groups, and moves linked channels together. It never reassigns or drives a fader that someone is touching.

You tell it what happened, and it returns the value changes, motor targets and labels for you to send. It uses no clock and no hardware, so it works with MIDI, OSC or a screen.

## Start
Add the package to your program with `stet add PATH/TO/THIS/FOLDER desk/faders`. Then put this in src/main.stet, and run `stet run src/main.stet`.

```stet
import desk/faders { Channel, Desk, Event, Surface }

fn send(edit desk: Desk, story: Str, event: Event) {
  Console.print(story)
  update = desk.handle(event)
  for change in update.changes { Console.print("  channel {change.channel} = {change.value}") }
  for motor in update.motors { Console.print("  motor {motor.fader} to {motor.position}") }
  for label in update.labels { Console.print("  label {label.fader} \"{label.text}\"") }
}

fn main() {
  channels = [
    Channel { label: "Left", low: 0, high: 255, value: 100 },
    Channel { label: "Right", low: 0, high: 255, value: 120 },
    Channel { label: "Wash", low: 0, high: 255, value: 255, members: [0, 1] },
  ]

  var desk = Desk.new(Surface { faders: 2, top: 1023 }, channels)
  send(edit desk, "Switch on.", :refresh)
  send(edit desk, "Link Left and Right.", :link([0, 1]))
  send(edit desk, "Touch the first fader.", :touch(0))
  send(edit desk, "Nudge it.", :move(0, 405))  // A first report has to be near the motor's 401.
  send(edit desk, "Push it to the top.", :move(0, 1023))
  send(edit desk, "Turn the page. The held fader stays with Left.", :next_page)
  send(edit desk, "Bring it back. The pair is 20 apart again.", :move(0, 401))
  send(edit desk, "Let go, and it joins the new page.", :release(0))
}
```

It prints:

```text
Switch on.
  motor 0 to 401
  motor 1 to 481
  label 0 "Left"
  label 1 "Right"
Link Left and Right.
Touch the first fader.
Nudge it.
  channel 0 = 101
  channel 1 = 121
  motor 1 to 485
Push it to the top.
  channel 0 = 255
  channel 1 = 255
  motor 1 to 1023
Turn the page. The held fader stays with Left.
  motor 1 to 0
  label 1 ""
Bring it back. The pair is 20 apart again.
  channel 0 = 100
  channel 1 = 120
Let go, and it joins the new page.
  motor 0 to 1023
  label 0 "Wash"
```

For a longer sound check, run `stet run demo/main.stet` in this folder.

## Events
Faders, channels and pages are numbered from 0. `handle` fails with a `Problem` if it refuses an event.

| Event | What it means |
|-|-|
| `:touch(fader)`, `:release(fader)` | A finger arrived or left. On release, the fader catches up with the page and the value. |
| `:move(fader, position)` | The hardware reported a position, from 0 to `top`. |
| `:next_page`, `:previous_page`, `:go_to_page(page)` | Turn the pages of all the channels, or of the open group. |
| `:pin(fader, channel)`, `:unpin(fader)` | Keep a channel on a fader through pages and spills, or stop doing so. |
| `:spill(group)`, `:close_spill` | Show a group's members, or go back. A group is a channel that has `members`. |
| `:link(channels)`, `:unlink(channel)` | Have channels move together with the differences that they have now, or take one out of its link. |
| `:set(channel, value)` | A value changed elsewhere, and linked channels follow it. On a linked pair at 50 and 60, `:set(1, 55)` gives 45 and 55. |
| `:trim(channel, value)` | A value changed elsewhere, for that channel alone. On that pair, `:trim(1, 55)` gives 50 and 55, which move together from there. Use it to change a link's balance, or for levels that arrive one channel at a time. |
| `:recall(values)` | A whole scene arrived, with a value for every number ever given. Those for removed channels are ignored. |
| `:refresh` | Send every label and every free fader's position again. |
| `:rename(channel, label)` | A label changed elsewhere. |
| `:regroup(channel, members)` | Give any channel a new list of members. With an empty list, it's a plain channel. |
| `:add(channel, before)` | Add a `Channel`, with the number that `next_channel` gives. It goes just before `before`, or last if that's `none`. |
| `:remove(channel)` | Take a channel away for good. The others keep their numbers. |

To light buttons and fill displays, ask `value`, `members`, `channel_on`, `is_held`, `pinned_to`, `are_linked`, `open_group`, `page` and `page_count`. A removed channel's `value` and `members` are `none`, though `channel_on` still gives it while a hand holds its fader.

## Connecting it
- **Values are signed 32-bit whole numbers** in your own unit, such as DMX levels or tenths of a decibel. They are spread evenly along the fader, so for an audio taper, convert positions on their way in and out.
- **A bad `Surface` or `Channel` panics as you build it.** A surface needs at least one fader and one step, and its `top` and a channel's numbers have to fit in 32 bits.
- **The faders have to sense touch.** One that's moved without a touch looks like a motor, so it's ignored and isn't sent back. If the hardware is unplugged, release its held faders, and refresh when it's back.
- **Don't pass the engine's echoes of your own changes to `:set` or `:trim`.** An echo of the present value does nothing, but a late one looks like a new change.
- **Set `trust_motors: true` in `Surface` only for sliders on a screen,** which are always where they were sent. With real motors, it lets a value leap when you catch a fader.

## What's proved
These rules hold for any desk and any events. The claims on `Desk.handle` in faders.stet are under the same headings, and those about several events in a row are in proved.stet.

### Hands
- A fader is held from its touch to its release. Meanwhile it keeps its channel and gets no motor command, whatever else happens.
- The desk expects a fader to be at its last report or its last motor target, whichever came later.
- Unless motors are trusted, a hold's first report only says where the fader is if it's more than a hundredth of the travel from there, rounded up to whole steps (11 of 1023). So catching a fader does no more than a hand could in that distance. Every other report of a held fader counts.

### Moves
A *move* is the travel of one hand, counted from its *anchor*, which is where the fader was as the move began. A fader is *in place* if it's where its motor would be sent.

- No report changes a value by more than twice what its steps from where the fader was expected are worth on the held channel's scale, plus one for rounding. This is the *limit on steepness*.
- A fader that's in place takes its channel to both ends of its range, even the end where it started, once it has moved. This covers a channel with no link and no other hand moving it, through a touch and then only that fader's reports, of which the first counts.
- Going back to the anchor gives the held channel exactly the value that it had, unless the move began in place at an end of the travel, which stands for that end of the range. With the same exception, linked channels get their values back too, if the move has kept its anchor, and nothing else has changed, linked, unlinked or removed a channel in that link.
- A move never begins with its whole link pushed beyond a limit.
- If several hands hold one channel or linked ones, the first to move leads, and the others change nothing. But another hand can take the lead from one that's at an end of its travel.
- A move *ends* when the hand lets go or loses the lead, or when a `:set` changes a value in its link. It also ends when a trim or a scene changes its channel's value, when a `:link` or an `:unlink` names that channel and gives it other partners, or when the channel is removed. The hand's next movement begins a new one. A move carries on through everything else, apart from two cases at a limit that NOTES.md gives.
- A move that began out of place is *re-anchored* at any report below its anchor that leaves its channel at its low limit, and likewise at the top. The hand keeps its lead. No other move is re-anchored.

### Values
- Only a held fader's move, `:set`, `:trim` and `:recall` can change a value, and a move or a `:set` reaches only its channel's link. Values stay in their ranges.
- A channel that exists takes the value that an event gives it, and an update's changes are exactly the other values that changed. So an engine that applies them, and forgets the channels that it removes, always has the desk's values.

### Trims
- A trim changes no value but its own channel's, and never links or unlinks anything. One to the value that the channel has changes no channel and no move.
- A trim that changes its channel gives it the difference that shows from each partner that isn't at a limit.

### Links
- The channels that a `:link` or an `:unlink` names are then linked with each other and with no others. One that's added or removed is linked with no other, and the rest stay linked as they were.
- Linked channels show exactly the difference that they were given whenever neither is at a limit. A limit only hides it: a pair at 50 and 70 that's faded out shows 0 and 0, and is 20 apart again once both are back up. If one is back at the value that it had then, and isn't at a limit, the other is back too.
- Channels that stay linked with each other keep their difference through every event, even a new `:link`, except for a trim of one of the two and the cases in the next rule. Channels from different links join as NOTES.md describes. To link channels with the differences that show, unlink them first.
- A link takes the differences that show from a scene that changes any of its values, and from a trim that leaves no room for what a limit is hiding.

### Channels and groups
- A new desk is as you described it, with nothing linked, held or pinned. So is an added channel, which goes where you asked. Only an add uses up a number.
- Ranges never change, and the channels stay in the same order. A label changes only by `:rename`, and members only by `:regroup` or by losing one that's removed.
- A removed channel never comes back. No change is reported for it, no free fader or pin has it, and its number isn't given again.
- An open group always has its present members, and closes if it's removed or left with none. Other groups stay open, and the faders keep their place among the unpinned channels of every list, as NOTES.md describes. Giving a group the members that it has changes no channel and no list.

### Pages, pins and spills
- A free fader has its pin. The others have the open list's unpinned channels in order, from the start of the page. A held fader isn't skipped, so the channel that belongs on it waits for the release.
- `:go_to_page` goes to that page, `:next_page` to the next whole page, and `:previous_page` to the page with the channel just before those shown. Those two stop at each end. While some fader isn't pinned, every channel is on some page, and a list that fits on the faders is shown whole.
- Only `:pin`, `:unpin` and the removal of its channel change a pin. A pin or an unpin opens and closes no group.
- A group opens inside the innermost open list that holds it, and replaces any others. Spilling a group that's already open goes back to it, and closing one goes back to the place that was left in the nearest list that's still open.

### Motors and labels
- A motor is sent only to the nearest step to its channel's value. A fader with no channel goes to the bottom, and has an empty label.
- From a `:refresh` on, hardware that obeys every update has the right label on each fader, and the right target on each free one. The end of a hold, or a change of channel, is always followed by a motor command. Whether the motor gets there is up to the hardware.

### Refusals
- An event that's refused changes nothing.
- An event is refused just for a number or a value that's out of range, a removed channel, a spill of a channel with no members, a scene of the wrong size, a bad description, or a link whose hidden differences would never let all its channels be in range. So a trim is refused just when a set would be.
- A description is bad just if it has an empty range, a value outside its range, or a member that doesn't exist.
- No index or sum in the package can fail, apart from the counts of links and channels, which no real desk could exhaust.

## What's only tested
- A fader that's out of place carries on from its channel's value, and the travel that's left covers the range that's left, as far as the limit on steepness allows. The exact values and their rounding are only tested, and so is the rule that a value never moves against the hand.
- A channel or its link follows as soon as its fader is moved away from a limit. So if a cue puts a lamp out while you hold its fader at the top, you can pull down as far as you like, and the lamp comes up as soon as you push.
- Where a page starts after a pin or an unpin is only tested. Pinning a channel where it is moves no other, and it's there on the unpin, with the exceptions that NOTES.md gives.
- On a channel that isn't linked, a trim is the same as a set. In a link whose other channels are all at a limit, how far beyond it a trim leaves them is only tested, and so is whether their move carries on.
- Nothing is sent twice or without need, and an update's lists are in order of channel or fader. Which `Problem` a refusal gives is only tested too.
- NOTES.md has the finer rules. Take those as only tested, unless they're named under What's proved.

The tests in tests/ give examples for each subject. agreement.tests also compares every answer with a plain model's in long random sessions, and sessions.tests plays several hands against simulated motors, with fixed channels and groups. Run `stet test --scripts` and `stet prove` to check it all. The package hasn't been tried on real hardware.

## Limits
- **The hardware has to cut its motor on touch.** A motor that runs on under a finger changes the value.
- **A motor's last report can count as the hand's,** even on such hardware, if it comes just after a touch and is within a hundredth of the travel of where the fader is expected. Page a fader of 1023 steps to a lamp at 0 of 255, and touch it just before it lands. A report of 10 lights the lamp at 2, while one of 12 leaves it out.
- **A fader may stop short of the end of its range** if it's far out of place, until it's released and its motor has put it right. So may a flick whose first report is too far off to count. On a fader of 1023 steps, a lamp at 25 of 255 has its fader at 100. Reports of 20 and 0 leave it at 15, and the motor lifts the fader again on release.
- **Link only channels that share a unit and have similar ranges,** since linked channels move by the same amount. A few steps of a 16-bit channel take an 8-bit one through its whole range, and the narrow channel's fader may move only its partner. Link a level of -900 to 100 with a gain of -120 to 120, both at 0, and fade the level out. The whole travel of the gain's fader then leaves the gain at -120, and raises the level to -420.
- **The faders may be between two pages** after a pin, an unpin or a change to a list. The next page may then repeat some channels, and `page` gives the earlier of the two. So it may be 0 while there are channels to go back to, and you shouldn't disable the back button by it.
- **A trembling finger can take the lead.** One step is enough, if no other hand is moving that link or the leader is at an end. The others then change nothing until it lets go or reaches an end.
- **A hand that reaches the end before the leader may leave its lamp on.** Fade out a pair at 50 and 70 with the first leading. If the second fader gets to the bottom first, they end at 0 and 20. If it's nearly there, the limit on steepness may stop it short too.
- **Setting a channel that's beyond a limit restores its link's differences at once.** If a pair at 10 and 90 has been pushed to 100 and 100, setting the second to 99 drops the first to 19.
- **An event takes time in proportion to the channels times the faders,** so send a whole cue as one `:recall`. We measured about a microsecond for 100 channels on 8 faders, and 2 ms for 65,536 on 64. An `:add` or a `:remove` took up to 7 microseconds on the first desk, and 8 ms on the second. A `:remove` also reads every group's members.
- **A removed channel still takes some memory,** and still counts toward the time of moves, links, trims and scenes.
