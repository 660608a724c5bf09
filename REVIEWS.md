# Reviews

## 2027-01-08, at 1d0e8b7

**What was tried,** on the built site in Chromium, with the frames timed by hand.

- Over 240 random walks (3,600 steps) on all six sheets and in four windows, by mouse, keys and touch, with Closer switched in mid-stride and steps retaken. Most steps were timed to the first or last millisecond of a chance. Who noticed, the charts, the lines and the stamps all agreed with a separate model of the rules. Each foot landed on its footprint, and no tracing changed a record.
- A worse walk after a better, a reload, a record written by someone else meanwhile, and storage that's full, blocked or cut short. No readable record was lost, and a failed save says so.
- The draftsman's walks with Closer on, in 14 windows. Each warning's caption had a dial in view.
- Keys while the Key is open, a release off the plan and two mouse buttons, which did no harm. Four banners in 150 windows never moved the plan.

A full stride is 150 cm straight up the aisle, and its time is when the foot lands.

### Bugs, worst first

Each needs an unlucky moment or a very small window, and none loses a record.

1. **The same steps can earn different stamps.**
   - Input: sheet 1, with full strides at 0.7 s, 1.8 s, 2.9 s and 58.78 s, and then 60 frames a second. Row 2 notices the fourth at 60.004 s.
   - Right: "Revise and resubmit", since the vows began at 60 s, before the fourth mistake. By rule 6, a tracing of these steps gets the same stamp.
   - Seen: "Rejected". Go over it, walk on from 59 s and stand still, and the tracing gets "Revise and resubmit". So does the straight walk at 144 frames a second.
2. **Escape doesn't put the foot back while a tooltip is showing.**
   - Input: sheet 4 at 1280 by 800. Press R, hold Space, and tap the right arrow, which stops Space repeating. Rest the mouse on Closer until its tip shows. Press Escape, and let go of Space at 0.7 s.
   - Right: no step, and 16.1 m to go, as with no tip. README.md and the Key say that Escape puts the foot back.
   - Seen: the foot lands, with 15.0 m to go and the note "Row 1: no cover at all." The tip on Lead lines does the same.
3. **In the smallest windows, an out-of-view warning's dial can be mid-plan, or at the wrong end.**
   - Input: sheet 6 at 320 by 450, with Closer on, one stride of 100 cm, and a wait until 46 s.
   - Right: the groom's dial is at the altar's edge of the view. README.md and the Key say "at the edge".
   - Seen: it's midway across the plan, in row 2, with its arrow touching a guest in row 3, as if that were the source. The groom is 18 m farther on. In Show me on sheet 3 at 480 by 320, at 5.2 s, the baby is at the right edge and its stand-in is at the left.
4. **In the smallest windows, a caption can hide the shoe, the footprint or another caption.**
   - Input: Show me on sheet 6 at 480 by 320, with Closer on, from 22 s until 24 s.
   - Right: the shoe that the view follows can be seen, as it can with Closer off. The ticket wants Closer to work in every window, and README.md only owns up to hiding a head.
   - Seen: "a tickle in the throat" covers the shoe and the footprint for those 2 s. On sheet 3 at 5.2 s, "the rope is pulled" covers part of "a lip trembles". A hidden shoe was only seen in Show me.

### For the owner to decide

- **The faster drag makes it hard to think better of a step by touch.** This bears on README.md's open question. On sheet 6 at 390 by 800, with Closer off and the aim at 100 cm, dragging back 14 to 24 pixels takes no step, but 26 pixels takes one of 41 cm backward. At 320 by 568, 16 pixels does.
- **On a laptop, Closer can leave out what the notes speak of.** On sheet 5 at 1280 by 800, the marble, the row numbers, the aunts' names and the notes' tags are all out of view.
- **At 320 by 568, the plan turns a quarter turn as you slip in,** and back again while you go over the walk.
- **A finger that lands on Closer switches it, even if it slides far away before lifting.** Pause ignores such a touch.
- **Home and End only move the slider while it has the focus,** so they do nothing after a click on Next step or on the plan. The arrows work from anywhere, and README.md lists them together.

## 2027-01-08, a second look, at e580713

The code hasn't changed since the review above, so its bugs stand, and these are numbered on from them.

**What was tried,** on the built site in Chromium. That review covered the rules, so this one looked at the browser round them.

- About 20,000 random keys, clicks, touches of up to three fingers, and resizes from under 300 pixels square to 2560 by 1440, at five pixel ratios. Nothing panicked, and the slider always matched its moment.
- Two real tabs that finished the same sheet, leaving the page and coming back, turning a phone in mid-stride, a pen, Caps Lock, and a double tap on Go over it. None did any harm, and the better record was kept.
- A walk of 195 steps that lasts the whole of sheet 6, and going over it, which took under 20 ms a frame. After 16 minutes of rehearsal, the heap was 3.3 MB.
- The draftsman's walks on sheets 3, 5 and 6, with sound at 8, 16 and 96 kHz, which raised no error.
- Forced colors, and canvases that are drawn through Chromium's GPU process. Every driver was a software one, and no real GPU or phone was tried.

### Bugs, worst first

Neither changes how a walk is judged, or loses a record.

5. **If the browser's graphics are reset, the church disappears and stays gone.** A browser does that when its GPU process or the driver restarts.
   - Input: start Chromium with `--enable-gpu --use-gl=angle --use-angle=swiftshader --enable-unsafe-swiftshader --ignore-gpu-blocklist --enable-gpu-rasterization`. On sheet 4 at 1280 by 800, press R, and then send the DevTools command `Browser.crashGpuProcess`. All three canvases get `contextlost` and then `contextrestored`. Mesa's driver does the same.
   - Right: the whole drawing comes back, as the rings and the people do. The game can't be played without seeing the aisle, the marble and your seat.
   - Seen: the people and the rings float on bare paper. The walls, the marble, the pews, the aisle, the dog and your seat are gone, while the clock runs on. Restart and Show me don't bring them back. Switching Closer or choosing another sheet does.
6. **In a high-contrast theme, the chart shows no chances.**
   - Input: emulate `forced-colors: active`, light or dark, which is what Windows' contrast themes set. On sheet 1 at 1280 by 800, press R and the right arrow five times, and hold Space from 0 s until 1 s.
   - Right: a block from 2.944 s until 3.792 s, as the chart's own label says. The ticket that added the chart asks that it "can be read without telling colors apart".
   - Seen: an empty chart, which reads as having no chance. It's also empty when a step is gone over, and the scale under the plan loses its marks for the sounds to come. In the light theme, a tool that's on is pale yellow on white, and can hardly be read.

### For the owner to decide

- **Retake this step doesn't bring back that step's stride,** though the line's times are for that stride alone. On sheet 1, take 150 cm at 0.7 s and 50 cm at 1.8 s, go over it, and retake step 1. The line said "Silent from 3.0 s to 3.7 s", but the aim is 50 cm, and neither the old footprint nor its length is shown.
- **Turning Sound off doesn't stop a sound that has begun.** On sheet 2, press M just after the first bell. It's at two thirds of its level 0.5 s later, and takes about 3 s to die away. README.md only says this of pausing and going over a walk.
- **After a click on the notes or on a sheet's number, Space doesn't step,** though the clock runs and the footprint is shown. After a click on the current sheet's number in mid-walk, an arrow that's meant to aim opens another sheet, and the walk is gone.

### Seen, but not counted

With the flags of bug 5 and no reset, a band can stay frozen on the plan after Restart, though nothing is sounding. Try sheet 4, restarted at 3 s. It didn't happen with Mesa's driver, with Vulkan or with no GPU, so it's probably SwiftShader's fault. It would break rule 2, so it's worth a look on a real GPU.
