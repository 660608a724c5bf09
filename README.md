# Late, With Wet Shoes

You are late for the wedding, your shoes are soaked, and your seat is at the front. The church is a blueprint on which sound spreads slowly enough to watch. Creep up the aisle by timing each squeak so that it gets to every ear at the same moment as a cough, a dropped hymnbook or the bell. There are six naves, which add aunts, echoing marble and the long hush when objections are invited.

It's a web page that draws on a 2D canvas, written in Stet. Stet's pages are experimental, and this one has only been tried in Chromium.

    stet run --watch    # serves it at http://127.0.0.1:8080, and needs Node 22.15 or later
    stet test           # the page's tests need Chromium
    stet prove
    stet release        # writes the site to site/dist

## How to play

| | Mouse | Keys | Touch |
|-|-|-|-|
| Aim a footprint | Point | Arrows | Drag anywhere on the plan |
| Stretch your leg | Hold the button | Hold Space | Keep your finger down |
| Step | Release | Release | Lift it |
| Think better of it | Right click | Escape | Drag the footprint back to your shoe |

Longer strides squeak farther. Everyone that a step would reach gets a halo, which is green while something loud enough is on them. **Lead lines** do the timing for you, **Show me** has the draftsman walk the aisle in silence, and **Key** explains each mark. Your best walk on each sheet is kept in the browser.

## The rules that it keeps

1. **A squeak goes unnoticed only if it gets to an ear while something louder is on that ear.**
2. **What the rings show is what people hear, echoes included.**
3. **Every covering sound gives a visible warning.**
4. **Every aisle has a silent route that can be completed before the vows.**

The brief left the rest open, and this is what was decided.

- All sound goes at 2.5 m a second, and is as loud as the distance that it has left to go. A tie doesn't cover a squeak, and two faint sounds don't add up.
- Every head on the plan is a listener. A guest hears a squeak while its ring is solid, and an aunt also hears the last three meters, where it's dotted.
- Only polished marble echoes, and an echo doesn't echo again. Nothing blocks a sound.
- A step is at most one mistake, however many notice it. Three are allowed, and the fourth gets you shown out. One that's first noticed in the hush, on the last sheet, ends the walk as an objection.
- You have to land beside the front pew before the vows. A squeak that's still on its way then is judged all the same.
- Each nave keeps the same timetable on every try, and all six are open from the start.

## What's proved

The rules are in site/src/rules, which has no vars or views. The proofs are for calls that return, which leaves out places hundreds of meters off the plan and times over a day into the service.

- A sound or an echo is on an ear exactly when that ear is inside the ring that the rules give out for drawing (sound.stet).
- At each step of a walk, everyone in earshot of its rings gets a verdict, and nobody else does. They notice unless the ring of something louder is on them as the squeak's ring arrives (hearing.stet, walk.stet). How loud a sound is at an ear, who's in earshot and where an echo can go are only tested.
- A longer stride squeaks farther.
- Nothing covers a squeak but the sounds on the timetable and their echoes. Each of those sounds is on the list of warnings for the two seconds before it starts, and there are no false alarms (noises.stet, walk.stet).
- Each of the six aisles has a silent route that ends before the vows. The compiler walks a stored route down each, under the same rules as a player (solutions.stet).
- A walk is only judged silent if you're seated and no squeak has been or will be noticed. Nobody is thrown out unheard, or called late once they're seated.
- A footprint is only offered where a foot can stand and reach, and adding a score never loses a record or makes it noisier.

## What's only tested

- **That the canvas paints what the rules give it.** Page tests read pixels at the listeners' ears and compare them with what's heard there. They also read back the solid and dotted rings, warning dials, halos, lead lines and a turning head.
- That an echo goes where a billiard ball would, against a separate model.
- That each route is still silent if any one step is 0.2 s early or late.
- The notes, the limit of three, the hush, the figures in the title block, saving, the phone layout, and the controls, including gestures that are interrupted.
- Which sounds are played, and when. They're synthesized, and nobody has yet judged them by ear.

## The code

site/src/play.stet has the game's state, and stage.stet has the canvases and the controls. drawing/ paints, and audio/ makes the noises. The naves are seating charts and timetables in rules/sheets.stet. If you change one, rules/solutions.tests prints the new route to store.

The page uses Stet's look, icons, tabs, dialog, tooltips and shortcuts. It leaves out toasts, since the draftsman's notes have to stay on the sheet, and extra/zoomable, since the whole plan has to stay in view for every warning to be seen.
