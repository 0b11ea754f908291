# Reviews

## 2027-01-08, after "Take back a flick"

Two bugs, both seen on the page in Chromium. Neither breaks the spec's rules on the total or the score. Places are in the factory's millimeters, as in the tests' `on_canvas`.

### Bugs

**1. A pinch to look closer can spoil a marching toy, and Undo can't bring it back.**

- **Input:** Open a new page on a touch screen of 390 by 800, and pick Ledge. Three seconds later, when the clock shows 15 s, put a finger at (582, 300), which is under a marching toy and clear of it. Put a second finger down 100 ms later, spread them, and lift both.
- **Right answer:** The picture zooms and the factory goes on as it would have, since README.md says "pinch to look closer" and the player has cut nothing. With no pinch, the page shows 3 boxed and 2 correct at 21 s.
- **What it did:** A 16 mm ledge was on the track until the second finger landed, and the toy never reached its box. At 21 s the page shows 2 boxed and 1 correct, and Undo is disabled.
- It happens with the Notch too, which is the tool that the page opens with. With the first finger at (567, 300) and the second 150 ms later, the toy goes into a red box: 3 boxed, 1 correct.
- **How often:** On the factory alone, with the first finger within 30 mm of a marching toy and 50 to 150 ms between the fingers, a ledge spoiled it in 5 to 15% of 260 tries at each delay, a notch in 0 to 7%, and a wiper in none. The tests' pinches leave no time between the fingers.
- A pinch at (600, 300) also cleared another tab's Undo, though the setup ended as it began.

**2. A full shelf's notice hides a "Fit this" in the open log.** This is small, and the last session's note mentions it.

- **Input:** In a window of 1000 by 660, fit Dumpling's foreman's track and play until 11 toys are boxed. Pause, run trials at feeds of 2.5, 3, 3.5 and 4 s, unpause, and open the log. The twelfth toy is boxed while it's open.
- **Right answer:** "Every 'Fit this' can be seen and clicked", as the ticket's case 8 says. Play goes on behind the log, so a shelf can fill at any time.
- **What it did:** "★★☆ 12 of 12 correct, in 62 s." lay over the whole of the last line's button. Such a notice stays for 7 s unless it's dismissed.

### For the owner to decide

- **Should Undo fetch a flicked toy out of its box?** This is README.md's open question, and it does hurt. On a new page, click the marching toy at (585, 242) when the clock shows 15 s. Within 2.5 s it's boxed, "167° on its back", and Undo says that it's too late. That's the spoiled shelf that the ticket set out to save. About one flick in ten of a marching toy was already too late after a wait of 0.3 to 2.3 s.
- **Should a shelf that's shipped early earn a star?** Help says "★ 8 correct". With 10 boxed and all 10 correct, New batch gave no star and no notice.
- **Should one drag of the size slider be one step to undo?** Each millimeter is a step. After sliding a ledge from 16 to 48 mm, Undo gave 47 mm. A drag in the picture is one step.

### What else was tried, and held

- **The factory:** 180 runs of four minutes, on all three breeds, with random tracks, feeds, flicks and early shipping, and 24,204 flicks taken back. The total was always 20, no toy strayed or stuck, and the wheel never stalled. Taking back a flick never changed the cards' total, the wheel's wait or a shelf's time to leave, and on an unchanged track it always restored the very body.
- **Returned toys,** against the same toys left unflicked. On a bare track, all 433 reached green boxes. On Bighead's foreman's track, 5 to 9% fell that otherwise wouldn't have, and on the others about 1% at most. They had been put back exactly, so that isn't counted as a bug.
- **The page:** keys with a dialog or the feed's menu open, or with the focus on the slider; a drag that ends outside the picture, or has the log opened in the middle of it; a double click and a right click; the slider at the limit of drop; nine trials in the log, at 1000 by 660; a report at 740 by 360; storage that fills and then has room again; and 150 random steps.
- **Not tried:** a real phone or GPU, or any browser but Chromium.
