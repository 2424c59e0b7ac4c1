# Reviews

Still open are bugs 3 to 6 of the first review, and bugs 3 and 5 of the second. The others have been mended, and README.md has the owner's answers to all the questions.

## 2027-01-09, of commit 0011719

**What I tried.** About 3,000 random muddles of rafters, sheets, changes of color and drafts, in rooms of seven shapes, each packed and opened after every move. Then 2,400 attics with three rafters close together, 480 with a fixed stock of paper, and a quarter of an hour at 60 frames a second. None panicked, and none of the attics that I opened was refused. In Chromium I tried touch, taps on a paused attic, a full wall, odd names on a full shelf, the same file twice, replacing an attic from a second tab and getting the old one back from a file, and storage that fills up twice. I broke no proved rule. I didn't try presses in two tabs at the same instant, a real GPU or a real touch screen.

Every bug below was seen on the page. The window is 1280 by 800 unless it says otherwise, and places on the page are in pixels from the picture's top left corner.

### Bugs, worst first

**1. An entrance gets shut in, and after that no nest in the attic gets more wall.**
- *Input.* Three short rafters and a draft. *Start again* picks a seed at random, so this makes the attic in a test:

      var world = World.empty(1280.0 / 714.0, 1562)
      for (from, to) in [(vec2(40, 28), vec2(50, 28)), (vec2(20, 4), vec2(25, 4)), (vec2(47, 2), vec2(53, 2))] {
        world.add_rafter(world.sketch_rafter(from, to) else panic("no rafter"))
      }
      world.draft.blow(vec2(40, 53), 1)
      for _ in 0..260 { world.step(1) }

  Open `packing.pack(world.kept())` as a file, and carry on for a minute. Draw a rafter from (900, 100) to (1200, 100), on bare wall far from the others. Wait three minutes, and hold a draft at (950, 200) for two more.
- *Right.* Nest 3's entrance has a way to the room's air, as README.md says. Nest 4 grows, and a draft on its cell frosts it and gets it wrapped, as SPEC.md says. The owner allowed a rare hole beside a hemmed-in nest's own entrance, and nest 4 is in the open.
- *What it did.* Nest 3's entrance opens into a pocket, whose only way out is through nest 2's tunnel. Nest 4 stays one bare cell on a stalk, with no wall around it. It isn't cold even in the draft, and the caption is "The building is done. Blow a draft, or draw another rafter." Neither helps, and the fault is kept with the attic, so a class has to start again. With the draft stopped and the fourth rafter drawn at 200 seconds instead, that nest grows to 138 cells.
- It's rare: 1 of the muddles, and 2 of the 2,400 attics with three rafters. The other is seed 1102, with rafters (32, 31)–(39, 31), (22, 4)–(29, 4) and (54, 4)–(59, 4), and the draft at (7, 22) for 410 seconds.

**2. Under a finger, the lens goes off the top of the picture.**
- *Input.* A first visit on a touch screen of 1024 by 768. Choose *Lens*, and touch the top comb at (512, 100).
- *Right.* The lens shows the arc that's touched. README.md says "Point at any arc", and that the lens gives the close view.
- *What it did.* Only the bottom of the glass is in the picture. Its sight and the arc are above the top edge, and the thread comes in from up there, though the words do name a bite. Higher up, at (430, 50), only a sliver of the rim shows. This is where the first nest hangs, so every class with a tablet will meet it.

**3. The caption says that the wasps can add more to a finished nest, for good.**
- *Input.* `World.empty(1280.0 / 714.0, 29)`, with `is_restocked = false`, three times `offer_sheet(:red, vec2(105, 50))`, and a rafter from tile (45, 30) to (60, 30). Open it as a file, and carry on for a quarter of an hour. It happened in 4 of the 480 attics with a fixed stock.
- *Right.* "The building is done…", or else "The wasps have no paper. Pin up a sheet!"
- *What it did.* Building stops at 731 arcs within five minutes, with no sheet left. The caption stays "Every cell is warm, so the wasps can add more." Pinning a sheet adds no arc, and turns it to "The building is done…"

**4. "There's no space for another sheet." is said with a quarter of the wall bare.**
- *Input.* On a first visit, choose red, and tap (60, 650) 31 times, four times a second.
- *Right.* Another sheet goes up, or at least the page doesn't say that there's no space.
- *What it did.* It refuses, though the wall from x = 960 on has only two scraps on it. A tap at (1200, 350) then pins a sheet.

**5. A tap on the welcome notice changes a sheet that's hidden behind it.**
- *Input.* *Start again*, turn *Keep the paper coming* off, and pin a red sheet at (600, 620). Pause, wait a second, and reload. Choose blue, and tap the words "Here is your attic, as you left it." at (600, 645).
- *Right.* The sheet stays red. The ticket says that the tap has to be on paper that shows, and README.md has it look past only wasps, pins and tags.
- *What it did.* The sheet turns blue, though the notice is solid there.

**6. The lens names an arc that's behind a sheet which was pinned during a pause.**
- *Input.* On a first visit, pause at once, and pin a white sheet at (560, 470). Point the lens at (570, 430).
- *Right.* It finds no arc, as with any other sheet that hides one.
- *What it did.* The sight is on plain white paper, and it says "This arc was bite number 60 from that red sheet." and draws the thread.

### For the owner to decide
These look deliberate, but could hurt a class.
- **Storage that fills up a second time in one visit loses work without a word.** The warning is given once a visit, as was asked. I let keeping recover, filled the storage again, built for a minute, paused and reloaded. It went back from 1,508 arcs to 1,233, and said "Here is your attic, as you left it." Should it warn again once keeping has worked in between?
- **An attic that can't be opened on coming back is written over within a second,** by the first nest. The page says that it couldn't be opened, but nothing can get it back. That matters if the site is ever rolled back, since the last closing note says that the previous version refuses today's attics.
- **The lens calls a blue sheet "that red sheet",** if it was bitten while it was red. README.md says so. The red outline also tints what's left, so that it looks violet.

## 2027-01-09, a second review, of commit e8c899b

The code is the same as in the review above, whose bugs aren't repeated here.

**What I tried.** First visits in 16 shapes of window, each left alone for half an hour. Then 900 random lessons, with drafts held for up to a minute a move, and in half of them rafters drawn close to an entrance. Each was opened after every move, and left to finish. None panicked, was refused, stayed cold, had a stuck wasp, or left a cell near the open air. On the built page, in Chromium with a software GPU, I tried sloping rafters, two fingers, a finger with a mouse, the keyboard at the picture's edge, a phone on its side, a forgotten tab and a shelf that can't be read. These all held:
- A double click or double tap on *Remove* never answers its own question, even where *Remove it* comes up under the pointer.
- When two tabs put an attic on the shelf at the same instant, none is lost. With the same name one of them is asked, and with one place left one is told that the shelf is full.
- In a room that drafts have filled with nest, a frame takes 2 to 3 ms of the page's time, apart from the GPU's work.
- Killing the browser after two and a half minutes of building lost about 35 seconds, which is within what README.md says.

I didn't try a real GPU, a real touch screen or another browser. Every bug below was seen on the page. The window is 1280 by 800 unless it says otherwise, and places are in pixels from the picture's top left corner.

### Bugs, worst first

**1. No wasps come to a pitched roof, and the page says that an empty attic has no space.**
- *Input.* *Start again*. Draw a rafter from (40, 500) to (640, 40), and another from there to (1240, 500), as a child would draw a roof.
- *Right.* A swarm comes, and hangs a nest from the roof. SPEC.md has children "draw the rafters from which the nest will hang", and README.md says that "a swarm comes if there's space under it". Nearly the whole room is under these two.
- *What it did.* Each stroke got "There's no space for a new nest there." A minute later there were still no wasps, and the caption was "Draw a rafter with space under it, and wasps will come." A level rafter from (540, 130) to (740, 130), under the same roof, then got a swarm at once.
- It happens every time. In a test, a lone rafter up to (640, 40) got a nest from (40, 400), and none from (40, 450) or from any of five lower starts, down to (40, 700).

**2. While one child has a finger on the picture, the buttons ignore everyone else's fingers.**
- *Input.* A first visit on a touch screen of 1024 by 768. Hold a draft at (200, 250). With a second finger, tap *Pause*, the blue paper, *Lens* and *Shelf*.
- *Right.* Each button works. README.md invites several children to touch at once, and the hint tells one of them to press to blow harder.
- *What it did.* None of the four did anything, and nothing said why. Once the first finger was lifted, the same tap on *Pause* worked. So a teacher can't pause, and a child can't pick a color, until every hand is off the picture. A mouse still works. This was Chromium's emulated touch, so try it on a real tablet too.

**3. A shelf that can't be read is said to be empty.**
- *Input.* Put "Class 2B" on the shelf, and close it. Make IndexedDB fail, as if the browser had lost its connection to it. I forced that from the console, with `IDBDatabase.prototype.transaction = () => { throw new DOMException("Connection lost", "UnknownError") }`. Open the shelf.
- *Right.* The page says that it can't read the shelf just now.
- *What it did.* It said "There's nothing on the shelf yet.", with no warning, so a teacher would think that every class's attic had gone. With the fault taken away, "Class 2B" was listed again.

**4. A rafter along the very top gets no swarm, with the whole room under it.**
- *Input.* *Start again*, and Tab to the picture. Press Up until the pointer stops, which is where holding that key leaves it. Hold Space, press Right 15 times, and let go.
- *Right.* A swarm comes, as in bug 1. In a test, a rafter that's one pixel lower gets a nest of the largest size.
- *What it did.* It drew the rafter, and said "There's no space for a new nest there." The caption went on asking for a rafter with space under it.

**5. A seventh rafter is told that there's no space "there", when there is.**
- *Input.* *Start again*. Draw four rafters that are 60 wide at a height of 440, centered on 130, 390, 650 and 910. Draw (150, 20) to (250, 20), and (560, 20) to (620, 20), which makes six nests. Then draw (950, 40) to (1200, 40).
- *Right.* No swarm comes, since README.md allows six nests, and the page gives that as the reason.
- *What it did.* It said "There's no space for a new nest there." Without the sixth rafter, the same stroke gets a swarm. The words send a child to try somewhere else, where no nest can come either, and a rafter can't be taken down.

### For the owner to decide
These look deliberate, but could hurt a class.
- **Closing the lesson's tab can throw the lesson away, if an older tab is behind it.** I left a first visit running, and opened a second tab in the same window. There I started again, built 1,649 arcs, paused, and closed it. That brought the old tab to the front, and I closed it a second later without touching its page. The next visit said "Here is your attic, as you left it.", and showed the old tab's 1,115 arcs. The lesson's attic was gone for good. That follows "changed last", since time passing counts as a change. Should a tab that's shown again wait, paused, if another has kept a newer attic?
- **Once the building is done, the wasps ignore a child's sheet.** A first visit that's left alone gets there in under ten minutes. I then pinned a red sheet at (1100, 600), and a minute later it hadn't a bite out of it. README.md says, with no exception, "The wasps rush to it."
- **A finger that's blowing a draft draws a rafter, if someone chooses *Rafter* meanwhile.** I slid a finger from (950, 200) to (1200, 220) with *Draft*, clicked *Rafter* with the mouse, and lifted the finger. That left a rafter along the whole slide, and a second nest. Mending bug 2 will let any child's tap do this. Should a press keep the tool that it began with?
