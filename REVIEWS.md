# Reviews

## 2027-01-08, after "Take back a flick"

Two bugs, both seen on the page in Chromium. Neither breaks the spec's rules on the total or the score. Places are in the factory's millimeters, as in the tests' `on_canvas`.

### Bugs

**1. A pinch to look closer can spoil a marching toy, and Undo can't bring it back.**

- **Input:** Open a new page on a touch screen of 390 by 800, and pick Ledge. Three seconds later, when the clock shows 15 s, put a finger at (582, 300), which is under a marching toy and clear of it. Put a second finger down 100 ms later, spread them, and lift both.
- **Right answer:** The picture zooms and the factory goes on as it would have, since README.md says "pinch to look closer" and the player has cut nothing. With no pinch, the page shows 3 boxed and 2 correct at 21 s.
- **What it did:** A 16 mm ledge was on the track until the second finger landed, and the toy never reached its box. At 21 s the page shows 2 boxed and 1 correct, and Undo is disabled.
- It happens with the Notch too, which is the tool that the page opens with. With the first finger at (567, 300) and the second 150 ms later, the toy goes into a red box: 3 boxed, 1 correct.
- **How often:** On the factory alone, with the first finger within 30 mm of a marching toy and 50 to 150 ms between the fingers, a ledge spoiled it in 5 to 15% of 260 tries at each delay, a notch in 0 to 7%, and a wiper in none. The tests' pinches leave no time between the fingers.
- A pinch at (600, 300) also cleared another tab's Undo, though the setup ended as it began.

**2. A full shelf's notice hides a "Fit this" in the open log.** This is small, and the last session's note mentions it.

- **Input:** In a window of 1000 by 660, fit Dumpling's foreman's track and play until 11 toys are boxed. Pause, run trials at feeds of 2.5, 3, 3.5 and 4 s, unpause, and open the log. The twelfth toy is boxed while it's open.
- **Right answer:** "Every 'Fit this' can be seen and clicked", as the ticket's case 8 says. Play goes on behind the log, so a shelf can fill at any time.
- **What it did:** "★★☆ 12 of 12 correct, in 62 s." lay over the whole of the last line's button. Such a notice stays for 7 s unless it's dismissed.

### For the owner to decide

- **Should Undo fetch a flicked toy out of its box?** This is README.md's open question, and it does hurt. On a new page, click the marching toy at (585, 242) when the clock shows 15 s. Within 2.5 s it's boxed, "167° on its back", and Undo says that it's too late. That's the spoiled shelf that the ticket set out to save. About one flick in ten of a marching toy was already too late after a wait of 0.3 to 2.3 s.
- **Should a shelf that's shipped early earn a star?** Help says "★ 8 correct". With 10 boxed and all 10 correct, New batch gave no star and no notice.
- **Should one drag of the size slider be one step to undo?** Each millimeter is a step. After sliding a ledge from 16 to 48 mm, Undo gave 47 mm. A drag in the picture is one step.

### What else was tried, and held

- **The factory:** 180 runs of four minutes, on all three breeds, with random tracks, feeds, flicks and early shipping, and 24,204 flicks taken back. The total was always 20, no toy strayed or stuck, and the wheel never stalled. Taking back a flick never changed the cards' total, the wheel's wait or a shelf's time to leave, and on an unchanged track it always restored the very body.
- **Returned toys,** against the same toys left unflicked. On a bare track, all 433 reached green boxes. On Bighead's foreman's track, 5 to 9% fell that otherwise wouldn't have, and on the others about 1% at most. They had been put back exactly, so that isn't counted as a bug.
- **The page:** keys with a dialog or the feed's menu open, or with the focus on the slider; a drag that ends outside the picture, or has the log opened in the middle of it; a double click and a right click; the slider at the limit of drop; nine trials in the log, at 1000 by 660; a report at 740 by 360; storage that fills and then has room again; and 150 random steps.
- **Not tried:** a real phone or GPU, or any browser but Chromium.

## 2027-01-08, a second look

The code is the same, so the two bugs above still stand. This review drove the built site in an ordinary Chromium, in real time, and found two more. Neither breaks the spec's rules on the total or the score.

### Bugs

**1. A double click on a button that fits a setup also cuts a notch in it, and that's saved.**

- **Input:** Open a new page in a window of 1366 by 768. Pick Dumpling, open Help and "Ask the foreman", and double-click "Fit the foreman's track", with 150 ms between the clicks.
- **Right answer:** The foreman's track, which is a ledge at 300 and a wiper at 560. Its trial has 50 correct. The player aimed both clicks at the button, and none at the track.
- **What it did:** The track also had a 22 mm notch at 396, with no notice, and its trial had 0 correct. The notch was still there after a reload, with Undo disabled.
- The log's "Fit this" does it too, though README.md says that it "restores a line's setup, as one step to undo". At 1000 by 660, with Dumpling's foreman's track tried at Full and at 2.5 s, a double click on either of the two lines added a notch at 656. The first Undo removed only that notch. At 1920 by 970, so did Help's "Back to work".
- It depends on the window's size, and on where the button lies over the picture. The pinned record's button never did it.

**2. On a small phone, or one on its side, Help opens with its rules scrolled out of sight.** This is small.

- **Input:** On a touch screen of 667 by 331, tap Help.
- **Right answer:** It opens at its heading, as it does in a large window. That's where the goal, the controls and "A flick on the track can be undone" are.
- **What it did:** It opened at its very end, and showed only three closed sections and "Back to work". The player has to scroll up for the rest. The heading was also out of sight at 844 by 390, 740 by 360, 375 by 553 and 360 by 640, but not at 390 by 664.

### For the owner to decide

- **Should the dial say "10° tilted" of a wrong toy?** Help says "within 10°" is correct. With Clubtail and only a 40 mm ledge at 660, an hour's play showed both "10° correct" and "10° tilted", once each. The readout is in whole degrees, and the verdict isn't.
- **Should a held P pause just once?** Each of the key's repeats pauses or unpauses, so a long press can leave the clock running.
- **How small a window has to work?** At 320 by 256, which is 1280 by 1024 zoomed to 400%, there's no picture, and the last row of buttons is cut off. The page doesn't scroll.

### What else was tried, and held

- **Trials:** 450 random setups, on all three breeds, with many obstacles at their limits of size and spacing. Each trial ended without a panic, and its correct and wrong toys were each within 13 of a factory's over the same time. On the page a trial took under 2 s, and no worker was left after 12 trials and 20 cancelled ones.
- **A long game:** two hours by the factory's clock. The script's memory went from 5.8 to 6.4 MB, and the picture and the cards' three-digit figures were still clear.
- **Leaving and coming back:** the Back button and a frozen tab both picked up another tab's setup. With no such change, Back kept Undo, a running trial, and a track that there was no room to save.
- **Two windows:** 1,200 random drags, clicks, keys and undos. The total was always 20, and the track on the page was always the saved one.
- **Input and size:** two mouse buttons in one drag, a cancelled touch, turning a phone in a drag, closing a menu or Help by a click on the track, Caps Lock, resizing while zoomed in, and a window 5120 wide.
- **Not tried:** a real phone or GPU, or any browser but Chromium.
