# Audiobook Retake Splicer

Narrators rerecord their mistakes days later, and the fixes have to sit unnoticed in the original reading. `splice` is a command that drops those retakes into a chapter. You give it the chapter, the retakes, rough marks for the mistakes and a few seconds of the silent studio.

It moves each mark to a quiet point in the nearest pause, and brings the retake to the loudness, or *level*, of the sentence that it replaces. It keeps the narrator's pauses, and fills them with the studio's own background sound. Then it saves the finished chapter, and prints a table of how the timings moved.

## Try it
You need `stet` and Python 3. From the top of this project, these commands build the program, make a short demo session and splice its two retakes:

    stet build -o tmp/splice
    mkdir -p tmp/demo && cd tmp/demo
    python3 ../../demo/make_session.py
    ../splice chapter.raw marks.csv --retakes takes --room room.raw --rate 44100 -o finished.raw

The last one saves finished.raw, and prints:

    part,old_start,old_end,new_start,new_end,moved,old_time,new_time,gain_db,retake
    chapter,0,169870,0,169870,0,0:00:00.000,0:00:00.000,,
    retake,169870,267295,169870,304780,0,0:00:03.851,0:00:03.851,6.25,quiet.raw
    chapter,267295,423752,304780,461237,37485,0:00:06.061,0:00:06.911,,
    retake,423752,537109,461237,552544,37485,0:00:09.608,0:00:10.458,-7.74,loud.raw
    chapter,537109,705600,552544,721035,15435,0:00:12.179,0:00:12.529,,

Each row is a part of the finished chapter. A `chapter` row is an exact copy of the original, since the fades are inside the `retake` rows. Here the first retake was turned up by 6.25 dB, and the second was turned down by 7.74 dB.

Positions count samples from 0, and an end is the first sample after its part. `moved` is how many samples later the part now starts, and the two times are its old and its new start. The last `new_end` is the length of the finished chapter.

## Splicing your own chapter
First convert all of the audio to raw samples that are mono, signed 16-bit and little-endian, at the one rate that you give as `--rate`. Put the retakes in the `--retakes` folder, and give the recording of the silent studio as `--room`.

Then list the mistakes in a CSV file of marks, in any order. Each row says roughly where a mistake starts and ends, in seconds, M:SS or H:MM:SS, and names its retake. Other columns, such as notes, are ignored. The demo's marks.csv is:

    start,end,retake
    4.05,5.9,quiet.raw
    0:09.7,0:12.3,loud.raw

Put each mark in a pause. The program listens in frames of 10 ms, and a pause is a run of frames that are about as quiet as the room. A mark's cut goes in the nearest pause of 50 ms or more that's in reach, or at the quietest point in reach if there's none. A recording's start and end count as pauses too. `--reach` is how far a cut may be from its mark, and is 200ms by default. `--fade` is the length of each crossfade, and is 10ms by default.

After the run, listen wherever there's a [warning](#warnings). Some mistakes bring no warning, and [Limits](#limits) lists those. NOTES.md has the exact rules for cuts, levels and timing.

### Taking retakes from a pickup session
If the fixes come as one long recording, with slates and false starts between the good takes, mark each take as roughly as you mark its mistake. `from` and `to` are times in that row's retake file. The demo's pickups.csv is:

    start,end,retake,from,to
    4.05,5.9,pickups.raw,4.3,6.3
    0:09.7,0:12.3,pickups.raw,7,0:08.9

With that in place of marks.csv, the same command prints:

    part,old_start,old_end,new_start,new_end,moved,old_time,new_time,gain_db,retake,take_start,take_end
    chapter,0,169870,0,169870,0,0:00:00.000,0:00:00.000,,,,
    retake,169870,267295,169870,267295,0,0:00:03.851,0:00:03.851,6.16,pickups.raw,182103,286558
    chapter,267295,423752,267295,423752,0,0:00:06.061,0:00:06.061,,,,
    retake,423752,537109,423752,526525,0,0:00:09.608,0:00:09.608,3.52,pickups.raw,314222,396896
    chapter,537109,705600,526525,695016,-10584,0:00:12.179,0:00:11.939,,,,

Each time moves to a cut as a mark in the chapter does. What lies between the two cuts is the retake's *stretch*. It's treated as a file of its own, so a shout outside it doesn't change its gain. `take_start` and `take_end` give the stretch in samples of its file, and are only printed if the marks have `from` or `to`.

Either column may be left out or empty, which means exactly that end of the file. Any number of rows may name one file, in any order, and their stretches may overlap.

### Nudging a retake
If a matched retake still sounds too loud or too soft, correct it in a `nudge_db` column, with or without `from` and `to`. Changing the retake's file doesn't help, since matching undoes that. The demo's nudged.csv is:

    start,end,retake,nudge_db
    4.05,5.9,quiet.raw,-1.5
    0:09.7,0:12.3,loud.raw,

With that in place of marks.csv, the first retake's `gain_db` is 4.75 and not 6.25:

    retake,169870,267295,169870,304780,0,0:00:03.851,0:00:03.851,4.75,quiet.raw

A nudge is decibels from -12 to +12, with at most two decimal places, as in `-1.5`, `+2` or `0.25`. An empty cell means 0. The nudge is added to the gain that the match calls for, and moves no cut and no other retake's gain. Room sound isn't nudged.

## Warnings
A warning is a line on standard error, and changes neither the audio, the table nor the exit code. Each names a retake's file and its `new_time`, so that you can listen there. They come in chapter order, and a retake gets each at most once, in this order:

1. The "gain" warning says that the retake is left more than 5% quieter than its match and its nudge call for. A gain stops short of clipping, and at +24 dB.
2. The "louder" warning says that the level that the retake is matched to, plus its nudge, has over four times the power (6 dB) of both the 5 s before what's removed and the 5 s after it. A side with no speech is ignored. The mistake may hold a cough or a clap, but the gain is kept, since it could be a shout. If it's a cough, a nudge downward corrects the retake and silences the warning. A large nudge upward can bring it.
3. The "faint" warning says that the first or the last half second of the retake is on average over 20 dB below its level, counting from its first frame that's kept as speech to its last. That may be a hissy lead-in or tail, or just soft words, and the audio is kept.
4. The "split" warning says that one of the retake's cuts is neither in a pause nor at an end of its recording, so it may go through a word.

## Saving and exit codes
The output may replace any file but this run's inputs. The chapter is written to a hidden draft beside the output, which takes its place once it's whole. Ctrl-C, SIGTERM and SIGHUP stop the run and remove the draft.

| Exit code | What happened |
|-|-|
| 0 | The chapter was saved, and the table was printed. |
| 1 | The marks or a recording were refused. |
| 2 | An option was wrong, or a file couldn't be read or written. |
| 3 | The chapter was saved, but the table couldn't be printed. |

## Limits
The program judges sound by its loudness alone, so it can't tell a word from a noise. Unless it says otherwise below, these can happen with no warning and an exit code of 0.

### Files and marks
- A WAV file is refused, but FLAC, AIFF, RF64 and 24-bit files can be taken for raw samples. Convert them first.
- A misspelt column is ignored without a word. A column named `nudge` does nothing, and with `form` in place of `from`, all that comes before the take goes into the chapter.
- In CSV, two stray quotes, such as ditto marks, turn the lines between them into one cell. So a cell is refused if it has both a line break and enough commas for a whole row, even if it's a real note. So is a header that a stray quote has joined a row to. A line with too few cells to be a row can still pass for part of a note.
- A retake that no mark names isn't an input, so the output may replace it.

### The room recording
- A slate or a knock in the room recording is played in the chapter, wherever that part of it fills a pause. Trim the recording to its silence.
- Soft words can be lost if the room recording is louder than the chapter's own background.
- A room recording with a DC offset is refused, since soft words would pass for pauses. Chapters and retakes aren't checked, and a small offset can still lose soft words, so remove it from the whole session.

### Cuts and timing
- A mark that's deep in a word, or in a gap of under 50 ms, can move the wrong way. A word is then lost or heard twice.
- Soft words can be lost if a very quiet pickup is closely marked. Leave more pause than soft words between its `from` and its `to`.
- A whisper is replaced with room sound if the same retake has a shout that's 40 dB louder.
- A breath inside a retake's stretch is kept. To leave it out, put `from` in the pause after it.
- The pauses around a retake are measured to the words, and not to a faint breath. But a click or a breath within about 15 dB of the sentence's level is timed as a word, and a softer first or last word is timed as part of the pause.
- A nudge can change which soft sounds are kept, and so the retake's length.

### Levels
- A cough in a retake counts toward its level, and so leaves its words too quiet.
- A very short word after a breath can be taken for a click. The breath is then matched, and the word is too loud.
- A quiet retake can be matched to a breath that it removes, and then ends up far below the reading.
- A whispered line can be taken for a breath if it has under 1.5 s of speech, or is over 20 dB below the reading. Its retake then comes out at full voice, with extra pause. A breath or a noise that's longer and louder than that is matched like a whisper.

### What the warnings miss
- "Louder" misses a noise that adds 6 dB or less, a noise with something loud on either side, such as a second cough, and a retake with no speech on either side.
- "Faint" misses hiss that lasts under half a second, hiss within 20 dB of the voice or with a click in it, and hiss in the middle of a retake.
- "Split" misses a cut that's in the wrong pause, and one in a sound that's too soft to tell from the room.

### A run that's cut short
- A signal at the very end may leave the whole chapter saved without its table. A disk that fails at the very last step does the same, with an exit code of 2. Running again gives the same table.
- The draft (`.NAME.….saving~`) is left behind after `kill -9`, a crash, a power cut, a second Ctrl-C or a disk that stalls for 30 s after a signal. It stays until the next run to that output, and is safe to delete.
- A run fails if it notices that an input has changed. It goes by the file's size, its identity and the times that the system keeps of its last change. So it misses a change that moves none of those, as on a disk with a coarse clock, or through a memory mapping.

## Speed
A ten-hour book at 44.1 kHz with 2,000 retakes (3 GB, from bench/make_book.py) takes 2 to 2.5 s and 6 MB on four cores, with its files in the system's cache. Most of that is the writing, since the system lets only one core write to a file at a time. Replacing an earlier output adds about 0.7 s. Taking the same retakes from one session of 4.6 hours (bench/join_takes.py) needs about the same time and memory, since only each stretch and the sound near its marks are read.

No recording is held in memory. Memory grows slowly with the number of retakes and the lengths of the longest and of the room recording, and with `--reach` and `--fade`. An output that's a link or /dev/null is written by one core.

## What's proved
Each rule below is proved for any input, as long as no other program changes a recording during the run. The chapter is made in short blocks on several cores, and the next section covers work that passes from one core to another.

- **Exact copies.** In each block, the part that a `chapter` row covers is the original's own samples, from where the row says. The part that a `retake` row covers is what was mixed for that row.
- **The length and the places.** The table's rows follow each other from 0 with no gap, in the old chapter and the new, and never change once they're added. The blocks are made from those rows, and run from 0 to the last `new_end` with no gap. Each is handed over for writing once, unchanged and with its own position. The writing itself, and printing the table, are only tested.
- **Cuts.** Every mark gets one `retake` row, in order, which names its retake. The row's two cuts are within the `--reach` that you gave, inside the chapter and no sooner than the end of the previous retake. Its cuts in the retake's file are inside that file and within `--reach` of `from` and `to`. An empty `from` or `to` is exactly that end of the file.
- **Pauses.** If a mark, in the chapter or in a retake's file, is in a pause and a cut is allowed there, the cut stays in that pause. From a mark at a recording's very start or end, the cut passes no frame that's over 10 dB above the room. Each frame is compared with the room's level exactly, however faint they both are. It's only tested that a frame is 10 ms, and that the room's level is right.
- **A retake's timing.** Given the old pauses, and where the retake's words and runs of speech are, in order, it's laid out so that each pause is the old one, or just long enough for the fainter speech and a fade. All of that speech has a place, clear of the fades with the chapter. Finding the words and the speech, and mixing to that layout, are only tested.
- **Overlaps.** Of the marks that were read, those that overlap or run past the chapter are refused, and none is dropped. Valid marks are accepted if they're in order.
- **DC offset.** The room recording is judged by exactly the rule in NOTES.md, on all of its samples, and nothing is saved unless it passes.
- **Clipping.** A retake's gain, nudge included, takes no sample of its stretch past full scale, and no gain is applied but the one in the table. Two loud sounds can still clip where they add up in a fade, or where room sound is added. The sum then stops at full scale.
- **Gain.** Given a retake's level, its peak and the level to match, the gain is worked out to within one step (1/4096), with that mark's own nudge, unless it would clip or be out of range. A nudge of 0 leaves the match exactly as it is. It's only tested that those three values are the right ones, and that any other nudge is worth the decibels that it says.
- **SIMD.** The code that applies gains, crossfades, and loops and mixes the room sound gives exactly the samples that its plain version does (src/plain.stet). So does the code that measures loudness and peaks, however the sound is divided into pieces. The search for a cut finds the quietest point in the samples that it's given, with ties settled as NOTES.md says.
- **Inputs.** Only the save changes a file, and it only starts once the system has said that the output is none of the inputs. A retake is checked for changes after each piece is mixed from it. The chapter and the room are checked after all the work and before the output is replaced, even if that's a link.
- **Saving.** Saving a draft only succeeds if the system has put it in the output's place. After any earlier failure, the system is asked to remove it. An output that's a link is saved by Stet's library, and isn't covered by this rule.

These rules don't prove what you hear in a retake's place. It's only tested that the sound comes from the file and the stretch that the table names, and that the gain in the table is really applied to it.

## What's checked as it runs
A proof can't follow a value from one core to another, so three hand-overs are tested on every run. Only a bug could fail one, and that stops the program before the output is replaced.
- The chapter that a worker cuts is as long as the one that the marks were read for, and it's cut with this run's rate, reach and fade.
- The plan that a worker hands in is for the next mark, and was cut with this run's reach from where the table ends.
- Before the output is replaced, every mark is in the table and every block has been given to a worker.

Each read of a retake for mixing is also tested to be inside its stretch.

## What's only tested
Tests try each of these, but nothing proves them. All of the test audio is synthetic.

- Every row of the marks is read or the marks are refused, whatever stray quotes they have. Their times become the right samples, marks that aren't in order are accepted, and just the right `from` and `to` times and nudges are refused.
- The table is printed correctly.
- The saved file as a whole agrees with the printed table. That includes an output that's a link, where the blocks are appended and not written by offset.
- Inside a retake's part, speech is told from pauses, breaths and clicks, a whisper from a breath, levels match, the words are kept, the pauses and fades are where they should be, and the audio is the same however it's divided among blocks and cores. The built program is compared with a plain splicer in Python, sample for sample.
- The 10 dB test for pauses and speech holds to within 0.1 dB of the room recording's true level, down to an RMS of 1, and a quieter room counts as that.
- A stretch of a session gives just the audio that it would as a file of its own. A session that changes between two of its rows fails the run.
- Each of the 2,401 nudges has the right factor. A nudge moves no cut and changes no other retake's gain, and marks whose nudges are all empty or 0 give just what they do without the column.
- The search for a cut is given the right part of the chapter or the retake's file, so each cut is the quietest that's allowed in its pause. That's the nearest one, which may be an end of the recording, for a mark that isn't in a pause.
- Warnings come just when they should, in order, and change nothing else, even if they can't be printed.
- A run finishes, whatever order its workers go in.
- A crash, a full disk or a signal leaves the old output or the new one, and a failure or a signal removes the draft.
