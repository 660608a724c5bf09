# Late, With Wet Shoes

You are late for the wedding, your shoes are soaked, and your seat is at the front. The church is a blueprint on which sound spreads slowly enough to watch. Creep up the aisle by timing each squeak so that it gets to every ear at the same moment as a cough, a dropped hymnbook or the bell. There are six naves, which add aunts, echoing marble and the long hush when objections are invited.

It's a web page that draws on a 2D canvas, written in Stet. Stet's pages are experimental, and this one has only been tried in Chromium.

    stet run --watch    # serves it at http://127.0.0.1:8080, and needs Node 22.15 or later
    stet test           # the page's tests need Chromium, and take a few minutes
    stet test --scripts # also tries the built site in Chromium, and needs Python
    stet prove
    stet release        # writes the site to site/dist

## How to play

| | Mouse | Keys | Touch |
|-|-|-|-|
| Aim a footprint | Point | Arrows | Drag anywhere on the plan |
| Stretch your leg | Hold the button | Hold Space | Keep your finger down |
| Step | Release | Release | Lift it |
| Think better of it | Right click | Escape | Drag the footprint back to your shoe |
| Lean closer, or back | **Closer** | C | **Closer** |
| Go over your walk | **Go over it** | G | **Go over it** |
| See another moment | Drag the slider | Arrows, Home and End | Drag the slider |
| Stop going over it | **Close** | Escape | **Close** |

Longer strides squeak farther. Everyone that a step would reach gets a halo, which is green while something loud enough is on them. **Lead lines** do the timing for you and chart the next 6 s of chances, **Show me** has the draftsman walk the aisle in silence, and **Key** explains each mark. Your best walk on each sheet is kept in the browser.

**Closer**, under the plan, draws it twice as large and follows your shoe. A warning that's out of view then has a dial at the edge, with an arrow toward its source.

While you go over a walk, a chart and a line say how early or late the chosen step was. **Walk on from here** and **Retake this step** take the walk up again, as a tracing.

## The rules that it keeps

1. **A squeak goes unnoticed only if it gets to an ear while something louder is on that ear.**
2. **What the rings show is what people hear, echoes included.**
3. **Every covering sound gives a visible warning.**
4. **Every aisle has a silent route that can be completed before the vows.**
5. **A step that lands in a chance is never noticed, and one that lands outside them always is.**
6. **A tracing is judged exactly as the same steps would be if walked straight through.**
7. **Only a walk that was never taken up again changes a record or a seal.**
8. **The same steps earn the same notes, stamp and record, with Closer on or off.**
9. **Your foot lands where its footprint was shown.**
10. **The same steps at the same moments earn the same stamp, however the frames fall, and in a tracing too.**
11. **Escape puts a lifted foot back, and letting go then takes no step.**

A *chance* is an unbroken stretch of time in which a given stride could land and nobody would notice it or its echoes. It begins no sooner than the foot could have recovered and the leg stretched that far, and ends by the vows. A *tracing* is a walk that was taken up again from an earlier moment.

The brief left the rest open, and this is what was decided.

- All sound goes at 2.5 m a second, and is as loud as the distance that it has left to go. A tie doesn't cover a squeak, and two faint sounds don't add up.
- Every head on the plan is a listener. A guest hears a squeak while its ring is solid, and an aunt also hears the last three meters, where it's dotted. Dots are only drawn on a sheet that has an aunt. On the others, a squeak's ring ends where it stops being solid.
- Only polished marble echoes, and an echo doesn't echo again. Nothing blocks a sound.
- A step is at most one mistake, however many notice it. Three are allowed, and the fourth gets you shown out.
- The last sheet is hushed from 44 s until 60 s, and any squeak that anyone notices then ends the walk as an objection. Being seated before it begins is the prize for a very exact walk.
- The failure that happens first decides the stamp. In the same millisecond, an objection comes before being shown out, and that before being late.
- Keeping out of earshot is fair play, so the first sheet can be walked in silence with no cover at all.
- A note compares a squeak with the loudest sound on that ear, and words a tie as "as loud". An objection's stamp names the first to notice during the hush, who may not be the one in the note.
- The hint for a press that takes no step goes after 3 s of the service, or at the next step.
- The arrows, Space and Escape work your foot after any click that leaves your walk under way, paused or not, and whatever tip is showing. A control that you reach by Tab keeps its own keys. A click off the plan, but for one on Closer, first puts back a foot that's up.
- If the browser's graphics are reset, the whole drawing comes back by itself, and the walk is as it was.
- In a high-contrast theme, the chances, the tools that are on and the open sheet are filled with the theme's highlight color, and the scale is drawn in its text color. The plan and the Key's pictures keep their own inks, on blue.
- A dashed line round the plan shows that the keyboard has brought the focus there.
- Captions, tags and remarks step aside from other lettering. In a window with no room, a remark is left to the title block. The words that follow your foot, and the ✓ or ! that flashes by an ear, go where they must.
- You have to land beside the front pew before the vows. A squeak that's still on its way then is judged all the same.
- Each nave keeps the same timetable on every try, and all six are open from the start.
- While you walk, the chart is for the whole stride that you're aiming, and supposes that a foot that's down is lifted now. An aim that slides along the pews has no chance until letting go would really land there.
- A chance only says that nobody would notice. It's shown even if an earlier squeak, still on its way, will end the walk first.
- Going over a walk changes nothing, not even your aim, and starts no sound. One that's already ringing dies away, as it does in a pause. The slider ends where the clock stopped, which on a stamp is 0.9 s after the ending.
- The line on a step gives the nearest chance of 0.3 s or more in the whole service, and the earlier in a tie. It tells of a squeak that will be noticed, even if the clock stopped before it was.
- Any walking on makes a tracing, even from the last moment or from the door. A record that was set before you went over the walk stays.
- Closer is off when the page loads, and then stays as you leave it. Switching it takes no step, puts no foot down, and neither pauses nor resumes.
- With Closer on, the center is on the aisle's middle line, 1.5 m ahead of the shoe that's shown. It glides there in 0.25 s after a step, even if you pause. For a restart, another sheet or a moment that's gone over, it's there at once.
- Closer can leave a source out of view, and rule 3 still holds. Any dial that isn't wholly in view has a stand-in at the edge, with its caption. Other lettering is left out while its place is out of view.
- A line joins each warning's caption to its dial, or to its stand-in. It's kept off other dials and captions where there's room, and otherwise passes over them and ends in a dot at its own.
- In a window smaller than 390 by 800, dials and captions have limits. A stand-in may be mid-plan or at the wrong end, though its arrow still points to the source. A stand-in or a caption may hide a head, the shoe or the footprint, and a caption may hide another or lie on a dial.
- Someone who's out of a closer view hears you all the same, and the chart and the lead lines still count them.
- An aim counts from the frame that paints it, so a move in the same frame as letting go is ignored.
- When the plan slides or Closer is switched, a mouse that's on the plan aims at what's now under it. An aim stays as it was if the mouse has left the plan, or if the keys, a finger or a restart have set it since.
- A finger drags the footprint 1 cm for each pixel, and half that with Closer on, on every sheet and in every window. Slow drags add up.

## What's proved

The proofs are about the rules in site/src/rules, and one helper that places lettering. What the page does with those rules is only tested: reading your aim, moving the clock, drawing, wording and saving. So rules 8, 9 and 11 above are only tested, and so is the drawing in rules 2 and 3. The proofs also leave out places hundreds of meters off the plan, and times over a day into the service.

**The sounds** (sound.stet, geometry.stet, noises.stet, walk.stet)

- Each step of a walk makes its squeak where the foot lands, and one echo off each marble wall. A longer stride squeaks farther. Just how far is only tested.
- The covering sounds are each sound on the timetable and its echo off each marble wall, and nothing else.
- An echo is the same sound, from its mirror image in the wall. It only gets to where a billiard ball could, off that wall. That leaves out a source or an ear that's exactly in line with the wall, and it's tested that no sheet has one.
- Sound goes at 2.5 m a second, and is as loud as the distance that it has left to go.
- A sound or an echo is on an ear exactly when that ear is inside the ring that the rules give out for drawing.
- Each covering sound is on the list of warnings for the two seconds before it starts, and there are no false alarms.

**Who notices** (hearing.stet, walk.stet, notes.stet)

- At each step, everyone in earshot of the squeak or an echo gets a verdict, and nobody else does. Only an aunt hears the last three meters.
- They notice unless the ring of something louder is on them as the squeak's ring arrives.
- Someone whom a squeak's ring passes over can hear it just if the rules give it out as solid, or as dotted and they're an aunt. It's never dotted on a sheet with no aunt.
- A note's reason is true: the squeak was louder than every sound on that ear, or as loud as the loudest, or that far ahead of or behind one that would have covered it, or had no cover. That the note is about the right squeak and ear, and gives the nearest miss, is only tested.

**The walk** (walk.stet, nave.stet, sheets.stet, aim.stet, solutions.stet, records.stet)

- Each step starts where the last one landed, keeps out of the pews and off the obstacles, waits for the foot to recover and the leg to stretch, and comes before the vows.
- A footprint is only offered where a foot can stand and reach, and aiming at any such place puts it there.
- A walk is only approved once you're seated and every squeak has arrived. It's silent if nobody noticed one, and noted if you made one to three mistakes, none in the hush.
- You're only shown out after a fourth mistake, only object by a squeak that's noticed in the hush, and are only late if you're not seated at the vows.
- Whenever the clock moves, a walk that has earned an ending gets one. If it has failed in several ways, it's stamped for the first, with ties settled as above.
- Two walks of a nave that took the same steps at the same moments, and have ended, have the same ending, however their clocks moved. Either may be a tracing.
- It's hushed at every moment from 44 s until 60 s on the last sheet, and at no other time or place.
- Every objection has a witness for its stamp, and nobody noticed a squeak earlier in the hush than they did.
- You can sit down from anywhere in the aisle that's level with the front pew, and from nowhere that's nearer to another row.
- Each of the six aisles has a silent route that ends before the vows. The compiler walks a stored route down each, under the same rules as a player.
- Adding a score keeps the quieter of it and that sheet's record, or the quicker if they tie, and changes nothing else.

**Chances** (chances.stet, chart.stet, timing.stet, aim.stet)

- A moment is in one of a stride's chances exactly when the leg could have stretched by then, the vows haven't begun, and nobody would notice a step that landed then, or its echoes. No chance is empty, or only a piece of a longer one.
- The stretch that's worked out for an aim is enough to put the footprint at the whole stride.
- A chart has all of a stride's chances within its 6 s, and nothing else.
- The line calls a step silent just if it landed in a chance. Otherwise it gives the nearest chance of 0.3 s or more, the earlier in a tie, and how far off the step was, or says that there's none. The chance's ends round inward to tenths.
- It's only tested that the chart and the line are given the right stride, stretch and times, and that the line's gap rounds up.

**Going over a walk, and walking on** (review.stet, walk.stet, records.stet)

- Any walk with a step can be gone over. Moving the slider or choosing a step never changes the walk, and the slider never changes the choice. Which step and moment it opens on, and which moment you walk on from, are only tested.
- A walk that's turned back has just the steps that had landed by then, each with the verdicts that it had, and has an ending just if it had earned one. It's a tracing, and stays one.
- All that's proved of a walk holds for a tracing. A tracing and an ordinary walk that are alike at one moment are judged alike at that moment. That they go on to earn the same notes, as rule 6 says, is only tested.
- A walk has a score just if it was approved, with or without notes, and isn't a tracing. The score's count of notes and its time to spare are only tested.

**Closer** (gaze.stet)

- The view's center is on the aisle's middle line. Before any step, and once a glide is over, it's 1.5 m ahead of the foot.
- A glide starts 1.5 m ahead of where the step began, never overshoots, and is set to last no more than 0.3 s.

**The lettering** (drawing/room.stet)

- Any room that's found for a word is clear of every box that it was told to avoid, and a word that's clear already stays put. Listing those boxes is only tested. A small window may have no room, and then a caption can hide something.

## What's only tested

**That the canvas paints what the rules give it.** Page tests read back its pixels.

- Bands are compared with what's heard at every ear that isn't on a band's edge, every 2 s, for the first 14 s of each sheet and the whole of the last.
- On the silent routes of sheets 4 and 5, each echo that's heard is found on its way to that ear, and each squeak on its way to one ear. Solid and dotted rings are checked against sums done by hand, with and without an aunt.
- Every warning dial of every service is read as it begins and as it ends, and every other source is read then too. One is also read in a rehearsal, a demonstration and a pause.
- Every listener is drawn, and a wall is drawn as marble just where it echoes. A few halos, lead lines and turning heads are read.

**That Closer hides no warning, and changes nothing that's judged.** The walk's rules are never told of it.

- On canvases of many sizes, at rest or in a glide, each source has a dial and a caption in view. At rest, all the way up each aisle, no dial hides another on eight canvases, and no stand-in or caption hides a head on a laptop or a 390 by 800 phone. In a smaller window one sometimes does.
- test/closer.py compares the dials and captions of each frame with Closer on and off, for the first 8 to 15 s of the draftsman's walk on four sheets, each in its own window. In two of them, no two words collide while the view is at rest.
- One walk earns the same notes, stamp and record either way. A foot lands on the footprint that was painted, though Closer is switched or the aim moved as it's let go.
- The scale, the size of the lettering, where the view is in each mode, aiming, and switching it in the middle of a stride by key, click or a second finger.

**That the page leaves the canvas in sight.** In four windows, from 320 by 568 and 740 by 340 to 1280 by 800, the plan is all on the screen, and no banner or other element lies over it. The banner has a row of its own, so the plan doesn't move when one appears. Only the Key, which pauses your walk or the draftsman's, and the stamp that ends yours are drawn over the plan.

In 67 windows, down to 320 by 450 and 480 by 320, every button is on the screen, the plan has a third of its height, and the latest note is in sight. The chart, the slider, the line and the word "Tracing" are on the screen in each of them too, clear of the plan and of each other, and a tracing's stamp covers no control. No aunt's name is lettered over a guest, in the four windows above.

**What only a real browser shows.** test/real_browser.py compares screenshots of the last sheet with its canvases, before the hush and in it. It also checks that the picture is never a frame behind the clock, that a first press of any kind brings sound, and that a right click puts a foot back whenever the system opens its menus. The plan's focus mark hides nothing, but for a closer view's floor, and test/tab_stops.py checks that every stop of the Tab key has one. test/graphics_reset.py crashes Chromium's GPU process, on a software driver, and compares the plan before and after.

**That the keys stay with your foot.** test/keys.py clicks each thing on sheet 4 in mid-walk, with each button and a finger, and then aims and steps. It tries Escape under every tip and at each stop of the Tab key, and scrolls the notes by wheel, bar and keys.

**That a caption belongs to its dial.** test/captions.py checks each frame of the first 7 to 13 s of the draftsman's walk on every sheet, at 1280 by 800 and 390 by 800, with Closer on and off. drawing/layout.tests checks both ends of each line on canvases of many sizes, at rest or in a glide. That lines keep off other warnings is only tried in two examples. With Closer on, a few do cross one, mostly on sheet 4 on a phone.

**That a high-contrast theme hides nothing.** test/forced_colors.py reads screenshots of Chromium's light and dark forced colors. It measures the chart's block, counts the scale's marks, and checks each tool and sheet's number, on and off. In a rehearsal, a stride, a walk that's gone over and the Key, each word and mark keeps a contrast of 3, or whatever less it had. A real Windows theme hasn't been tried.

**That lettering can be read,** at 1280 by 800 and 390 by 800, with Closer off. test/lettering.py compares every pair of words on each sheet, through all its captions and a walk that's all full strides. It leaves out the stride's length, the shoe's noises, ✓ and !. Tags and remarks are tried against every listener in drawing/layout.tests, with a stand-in for the fonts.

**The rest.**

- That each route is still silent if any one step is 0.2 s early or late, and that the first and the last can be walked with a mouse.
- That the chart draws each chance where it belongs, that the slider brings back the same pixels at a few places on the plan, and that a step can be retaken by keys alone and by touch alone.
- The wording of notes, banners and stamps, how long a hint lasts, the figures in the title block, saving, the phone layout, and the controls, including gestures that are interrupted.
- Which sounds are played, and when. They're synthesized, and nobody has yet judged them by ear.

## What's checked as it runs

Places, times and strides have ranges, and no sound may be due in the first two seconds, which would cut its warning short. Where the compiler can't prove one of those, it's checked as the value is made.

## The code

site/src/play.stet has the game's state, and stage.stet has the canvases, the controls and the loop that moves the clock. going_over.stet has the controls for going over a walk, but for its slider, which is in order_of_service.stet. drawing/ paints, and audio/ makes the noises. The naves are seating charts and timetables in rules/sheets.stet. If you change one, rules/solutions.tests prints the new route to store.

The page uses Stet's look, icons, tabs, dialog, tooltips and shortcuts. It leaves out toasts, since the draftsman's notes have to stay on the sheet, and extra/zoomable, which pans by the drags and arrows that aim a footprint here, and would enlarge the lettering. The slider is the browser's own, since widgets/range_slider has two thumbs.
