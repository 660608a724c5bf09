# Late, With Wet Shoes

You are late for the wedding, your shoes are soaked, and your seat is at the front. The church is a blueprint on which sound spreads slowly enough to watch. You creep up the aisle by timing each squeak so that it gets to every ear at the same moment as a cough, a dropped hymnbook or the bell. There are six naves, one to a sheet, and the later ones add aunts, echoing marble and the long hush when objections are invited.

The game is a web page that draws on a 2D canvas, and is written in Stet.

## Your first silent step

You need Stet, and Node 22.15 or later. Run this in the project's folder:

    stet run

1. Open http://127.0.0.1:8080 in a window that's wider than it is tall. On a first visit, it shows a rehearsal of sheet 1.
2. Keep the mouse off the plan, and press R to start the service. The clock reads "60 s".
3. Press the right arrow five times to aim a full stride of 150 cm, and hold Space.
4. Someone in the vestry coughs, and the lines from your footprint to row 2 turn green. Let go of Space as soon as the clock reads "57 s".

You now have 9.9 m to go, and the draftsman has nothing to report. If you were late, press R and try again.

## How to play

| | Mouse | Keys | Touch |
|-|-|-|-|
| Aim a footprint | Point | Arrows | Drag anywhere on the plan |
| Stretch your leg | Hold the button | Hold Space | Keep your finger down |
| Step | Release | Release | Lift it |
| Think better of it | Right click | Escape | Drag the footprint back to your shoe |
| Lean closer, or back | **Closer** | C | **Closer** |
| Go over your walk | **Go over it** | G | **Go over it** |
| See another moment | Drag the slider | Arrows, Home and End | Drag the slider |
| Stop going over it | **Close** | Escape | **Close** |

Longer strides squeak farther. Everyone that a step would reach gets a halo, which is green while something loud enough is on them. Each mistake earns a *note*, and each walk ends with a *stamp*. Your best walk on each sheet is kept in the browser as its *record*.

**Lead lines** do the timing for you, and chart the next 6 s of chances. A *chance* is an unbroken stretch of time in which a given stride could land and nobody would notice it or its echoes. **Show me** has the draftsman walk the aisle in silence, **Closer** draws the plan twice as large and follows your shoe, and **Key** explains each mark.

While you go over a walk, a chart and a line say how early or late the chosen step was. **Walk on from here** and **Retake this step** take the walk up again from an earlier moment, which makes it a *tracing*.

## The rules

These must always hold.

1. **A squeak goes unnoticed only if it gets to an ear while something louder is on that ear.**
2. **What the rings show is what people hear, echoes included.**
3. **Every covering sound gives a visible warning,** even if Closer leaves its source out of view.
4. **Every aisle has a silent route that can be completed before the vows.**
5. **A step that lands in a chance is never noticed, and one that lands outside them always is.**
6. **The same steps at the same moments are judged the same.** They earn the same stamp however the frames fall, a tracing is judged exactly as if it had been walked straight through, and Closer changes no note, stamp or record.
7. **Only a walk that was never taken up again changes a record or a seal.**
8. **Your foot lands where its footprint was shown.**
9. **Escape puts a lifted foot back, and letting go then takes no step.**

The brief left the rest open, and this is what was decided.

### Sound and hearing

- All sound goes at 2.5 m a second, and is as loud as the distance that it has left to go. A tie doesn't cover a squeak, and two faint sounds don't add up.
- Only polished marble echoes, and an echo doesn't echo again. Nothing blocks a sound.
- Every head on the plan is a listener, in view or not. A guest hears a squeak while its ring is solid, and an aunt also hears the last three meters, where it's dotted. On a sheet with no aunt, the ring ends where it stops being solid.
- Keeping out of earshot is fair play, so the first sheet can be walked in silence with no cover at all.
- Each nave keeps the same timetable on every try, and all six are open from the start.

### Notes and stamps

- A step is at most one mistake, however many notice it. Three are allowed, and the fourth gets you shown out.
- A note compares a squeak with the loudest sound on that ear, and words a tie as "as loud".
- You have to land beside the front pew before the vows. A squeak that's still on its way then is judged all the same.
- The last sheet is hushed from 44 s until 60 s, and a very exact walk is seated before then. Any squeak that's noticed in the hush ends the walk as an objection. The stamp names the first to notice in the hush, who may not be the one in the note.
- The failure that happens first decides the stamp. In the same millisecond, an objection comes before being shown out, and that before being late.

### Chances

- A chance begins no sooner than the foot could have recovered and the leg stretched that far, and ends by the vows. It's shown even if an earlier squeak, still on its way, will end the walk first.
- While you walk, the chart is for the whole stride that you're aiming, and supposes that a foot that's down is lifted now. An aim that slides along the pews has no chance until letting go would really land there.
- The chart and the lead lines count listeners who are out of view.

### Going over a walk

- Going over a walk changes nothing, not even your aim, and starts no sound. One that's already ringing dies away, as it does in a pause.
- The slider ends where the clock stopped, which on a stamp is 0.9 s after the ending.
- The line on a step gives the nearest chance of 0.3 s or more in the whole service, and the earlier in a tie. It tells of a squeak that will be noticed, even if the clock stopped before it was.
- Any walking on makes a tracing, even from the last moment or from the door. A record that was set before you went over the walk stays.

### Aiming and the keys

- An aim counts from the frame that paints it, so a move in the same frame as letting go is ignored.
- A finger drags the footprint 1 cm for each pixel, and half that with Closer on, on every sheet and in every window. Slow drags add up.
- When the plan slides or Closer is switched, a mouse that's on the plan aims at what's now under it. The aim stays as it was if the mouse has left the plan, or if the keys, a finger or a restart have set it since.
- The hint for a press that takes no step goes after 3 s of the service, or at the next step.
- The arrows, Space and Escape work your foot after any click that leaves your walk under way, paused or not, and whatever tip is showing. A click off the plan, but for one on Closer, first puts back a foot that's up.
- A control that you reach by Tab keeps its own keys. A dashed line round the plan shows that the keyboard has brought the focus there.

### Closer

- Closer is off when the page loads, and then stays as you leave it. Switching it takes no step, puts no foot down, and neither pauses nor resumes.
- The view's center is on the aisle's middle line, 1.5 m ahead of the shoe that's shown. It glides there in 0.25 s after a step, even if you pause. For a restart, another sheet or a moment that's gone over, it's there at once.
- A warning's dial that isn't wholly in view has a *stand-in* at the edge, with its caption and an arrow toward its source. Other lettering is left out while its place is out of view.

### The drawing

- Captions, tags and remarks step aside from other lettering. In a window with no room, a remark is left to the title block. The words that follow your foot, and the ✓ or ! that flashes by an ear, go where they must.
- A line joins each warning's caption to its dial or its stand-in, and keeps off other dials and captions where there's room.
- If the browser's graphics are reset, the whole drawing comes back by itself, and the walk is as it was.
- In a high-contrast theme, the chances, the tools that are on and the open sheet are filled with the theme's highlight color, and the scale is drawn in its text color. The plan and the Key's pictures keep their own inks, on blue.

## Known limits

- Stet's pages are experimental, and this one has only been tried in Chromium. No real phone or Windows contrast theme has been tried, and nobody has judged the synthesized sounds by ear.
- With the SwiftShader driver, a band can stay frozen after Restart. No real GPU has been tried.
- In a window smaller than 390 by 800, a stand-in may be mid-plan or at the wrong end, though its arrow still points to the source. A stand-in or a caption may hide a head, the shoe or the footprint, and a caption may hide another or lie on a dial.
- At 320 by 568 the plan turns on its side while a walk is gone over, and its lettering can then collide.
- A caption's line that has no clear way passes over other dials and captions, and ends in a dot at its own. That happens with Closer on, mostly on sheet 4 on a phone.
- Retake this step doesn't bring back that step's stride.
- Turning Sound off doesn't stop a sound that has begun.
- Home and End need the slider to have the focus.
- While a walk is gone over, an Escape under a tip only hides the tip.
- A finger that slides off Closer still switches it.

## What's proved

`stet prove` checks the proofs, which are about the rules in site/src/rules and one helper that places lettering. What the page does with those rules is only tested: reading your aim, moving the clock, drawing, wording and saving. The proofs leave out places hundreds of meters off the plan, and times over a day into the service.

**The sounds**

- Each step makes its squeak where the foot lands, and one echo off each marble wall. A longer stride squeaks farther, though just how far is only tested.
- The covering sounds are each sound on the timetable and its echo off each marble wall, and nothing else. Each is on the list of warnings for the two seconds before it starts, and there are no false alarms.
- An echo is the same sound, from its mirror image in the wall, and only gets to where a billiard ball could. That leaves out a source or an ear that's exactly in line with the wall, and it's tested that no sheet has one.
- Sound has the speed and loudness given above, and is on an ear exactly when that ear is inside the ring that the rules give out for drawing.

**Who notices**

- Everyone in earshot of a squeak or its echo gets a verdict, and nobody else does. They notice unless the ring of something louder is on them as the squeak's ring arrives.
- Only an aunt hears the last three meters. Someone under a squeak's ring can hear it just if it's given out as solid, or as dotted and they're an aunt. It's never dotted on a sheet with no aunt.
- The reason in a note is true. That the note is about the right squeak and ear, and gives the nearest miss, is only tested.

**The walk**

- Each step starts where the last one landed, keeps off the pews and the obstacles, waits for the foot to recover and the leg to stretch, and comes before the vows.
- A footprint is only offered where a foot can stand and reach, and aiming at any such place puts it there.
- A walk is only approved once you're seated and every squeak has arrived. It's silent if nobody noticed one, and noted if you made one to three mistakes, none in the hush.
- You're only shown out after a fourth mistake, only object by a squeak that's noticed in the hush, and are only late if you're not seated at the vows. An objection's witness is the first to notice in the hush.
- Whenever the clock moves, a walk that has earned an ending gets one, for its first failure if it has several. Two ended walks of a nave with the same steps at the same moments have the same ending, however their clocks moved, and either may be a tracing.
- It's hushed from 44 s until 60 s on the last sheet, and at no other time or place.
- You can sit down from anywhere in the aisle that's level with the front pew, and from nowhere that's nearer to another row.
- Each aisle has a silent route that ends before the vows. The compiler walks a stored one under the same rules as a player.

**Chances**

- A moment is in one of a stride's chances exactly when the leg could have stretched by then, the vows haven't begun, and nobody would notice the step or its echoes. No chance is empty, or only a piece of a longer one.
- The stretch that's worked out for an aim is enough for the whole stride, and a chart has all of a stride's chances within its 6 s, and nothing else.
- The line calls a step silent just if it landed in a chance. Otherwise it gives the nearest chance as the rules above say, rounded inward to tenths, and how far off the step was, or says that there's none.
- It's only tested that the chart and the line are given the right stride, stretch and times, and that the line's gap rounds up.

**Going over a walk, and records**

- Any walk with a step can be gone over. Looking never changes the walk, and the slider never changes the chosen step. Where it opens, and which moment you walk on from, are only tested.
- A walk that's turned back has just the steps that had landed by then, with their verdicts, and has an ending just if it had earned one. It's a tracing, and stays one.
- All that's proved of a walk holds for a tracing, and the two are judged alike at any moment when they are alike. That they go on to earn the same notes is only tested.
- A walk has a score just if it was approved, with or without notes, and isn't a tracing. The score's figures are only tested. Adding one keeps the quieter of it and that sheet's record, or the quicker if they tie, and changes nothing else.

**Closer, and the lettering**

- The view's center is on the aisle's middle line, and at rest it's 1.5 m ahead of the foot. A glide starts 1.5 m ahead of where the step began, never overshoots, and is set to last no more than 0.3 s.
- Any room that's found for a word is clear of all that it was told to avoid, and a word that's clear already stays put. Listing what to avoid is only tested, and a small window may have no room.

## What's only tested

Rules 8 and 9 are only tested, and so are the drawing in rules 2 and 3, and Closer's part in rule 6. `stet test` runs the rules' tests and the page's, which need Chromium and take several minutes. `stet test --scripts` also tries the built site, and needs Python.

- **The canvas paints what the rules give it.** Tests read back the bands at each ear on every sheet, every warning's dial, the listeners and the marble, and samples of the squeaks, echoes, halos and turning heads.
- **Closer hides no warning, and changes nothing that's judged.** Dials and captions are tried on canvases of many sizes, at rest and in a glide.
- **The lettering can be read, and each caption is joined to its dial,** on every sheet at 1280 by 800 and 390 by 800. That a line keeps off other warnings is only tried in a few examples.
- **The plan and the controls stay in sight.** In four windows, nothing lies over the plan but the Key and the stamp, and a banner doesn't move it. In 67 windows, down to 320 by 450 and 480 by 320, the controls and the latest note are on the screen.
- **The mouse, the keys and a finger each work your foot,** through interrupted gestures, and the keys do after any click or under any tip. Every stop of the Tab key is marked.
- **A real browser shows what the canvases hold,** and is never a frame behind the clock. The drawing survives a crash of the GPU process, and can be read in emulated high-contrast themes.
- **Each silent route allows any one step to be 0.2 s early or late,** and the first and the last can be walked with a mouse.
- **The page says and plays the right things.** That covers its wording, the chart, the slider, the saved records, the sounds, and the example above.

A few things are checked as the game runs. Places, times and strides have ranges, and no sound may be due in the first two seconds, which would cut its warning short. Where the compiler can't prove one of those, it's checked as the value is made.

## The code

`stet run --watch` reloads the page as you edit, and `stet release` writes the site to site/dist. The code is in site/src, and each .tests file is beside what it tests.

| Where | What's there |
|-|-|
| rules/ | These are the rules and their proofs, in centimeters and milliseconds. Start with walk.stet, whose claims use the definitions in step.stet and ending.stet. review.stet is going over a walk. |
| rules/sheets.stet | The naves are seating charts and timetables. If you change one, rules/solutions.tests prints the new route to store. |
| play.stet | This has the game's state, which is running, paused, stamped or being gone over. |
| stage.stet | This has the canvases and the frame loop. controls.stet hears the mouse, a finger and the keys, framing.stet fits the plan to the window, and painting.stet has the order of painting. |
| focus.stet | This says who gets the focus. |
| app.stet | This lays out the page from the views in the files beside it, such as toolbar.stet, stamp.stet and going_over.stet. |
| drawing/ | These paint the plan. layout.stet places the lettering, and pixels.stet has the canvas's measures, as against the plan's. |
| audio/ | These make the noises. |

The page's tests share player.tests. The scripts in test/ drive the built site through test/support/page.py.

The page uses Stet's look, icons, tabs, dialog, tooltips and shortcuts. It leaves out toasts, since the draftsman's notes have to stay on the sheet, and extra/zoomable, which pans by the drags and arrows that aim a footprint here, and would enlarge the lettering. The slider is the browser's own, since widgets/range_slider has two thumbs.
