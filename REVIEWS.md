# Reviews

Each review describes the commit that it names. Both bugs below have since been fixed. So have the owner's cases 2 (within the limits in README.md) and 4 of the first review, and case 2 of the second.

## 2027-01-08, at 010218c

### What I tried
All of it was on the built program, with synthetic audio. I found one bug, and all else went as README.md and NOTES.md say, apart from the small things at the end.
- README.md's three examples, and odd marks: 19 spellings of a nudge, a byte-order mark, CR LF, blank and ragged rows, repeated and misspelled columns, and notes with quotes and line breaks.
- 2,136 new random runs against the plain splicer, at 100, 250, 999 and 2,205 Hz, all with a nudge column. The audio and the warnings were the same.
- Rooms from digital silence upward, whispers, breaths, clicks, and retakes that were recorded too low or too high.
- Retakes that are links or pipes, outputs that are links, inputs or devices, a closed or full standard output, and inputs that were touched, linked or moved during a run.
- A five-hour book, from separate files and from one session, with nudges, with a reach of 10 s and a fade of 7 s, and with 50,000 marks. A reach and a fade of an hour or more, on the demo.

### Bug: with a nearly silent room, pauses aren't recognized, and a word is lost
This happens when the room's RMS is about 1 (-90 dBFS), as it may be after noise reduction. Make these files:

    import array, os
    def sound(pattern, seconds):
        size = round(seconds * 44100)
        return (pattern * size)[:size]
    def room(seconds): return sound([1, -1, 1, -1, 0], seconds)
    def pause(seconds): return sound([1, -1], seconds)
    def word(seconds): return sound([2000, -2000], seconds)
    def save(path, samples): open(path, "wb").write(array.array("h", samples).tobytes())

    os.mkdir("takes")
    save("room.raw", room(3))
    save("chapter.raw", room(1) + word(1) + pause(0.1) + word(0.08) + room(0.5) + word(1) + room(1))
    save("takes/good.raw", room(0.5) + word(1) + room(0.5))
    save("takes/blank.raw", pause(2))
    open("marks.csv", "w").write("start,end,retake\n0.9,2.05,good.raw\n")

Then run `splice chapter.raw marks.csv --retakes takes --room room.raw --rate 44100 -o out.raw`.

- **The right answer:** the end mark is in the middle of a 100 ms pause (samples 88200 to 92610) that's just 1 dB above the room. By rule 8 of NOTES.md the cut stays in that pause, and the 80 ms word after it is kept. With the samples of `room` and `pause` doubled, that's what happens: `old_end` is 90405.
- **What it did:** `old_end` is 97021, so **the word is gone, with exit 0 and no warning.**
- **With random hiss:** I put Gaussian hiss with a deviation of 1 under the room, the retake and a chapter of that shape. The word was lost in 15 of 30 runs, and all 30 gave the "split" warning, though both marks were in pauses. With a deviation of 3, no run lost it or warned.
- **A retake with no speech is accepted too.** Name blank.raw in those marks. It's 1 dB above the room, so it should be refused with exit 1, as it is with the samples doubled. The run exits 0 with only the "gain" warning, and the sentence is replaced with 2 s of hiss.

### For the owner to decide
Each of these follows the rules as they're written, but could hurt a user. The worst is first. Levels are amplitudes of a 200 Hz tone, the reading is at 6000, and the room's hiss is 20.
1. **A quiet pickup session loses soft words, with no warning.** The retake was 18 dB low: 1 s of pause, 0.5 s of soft words at 75, 2 s at 750 and 1 s of pause, with hiss of 3. As a whole file, it keeps the soft words. With `from` 0.9 and `to` 3.6, both in pauses, 0.4 s of them is gone. NOTES.md says that such a retake needs more pause than soft words, but a closely marked stretch has little pause. Should there be a warning?
2. **A whisper's retake comes out at full voice if it was recorded over 10 dB higher, with no warning.** For a 3 s whisper at 1000, a retake at 3000 is matched to it. One at 3300 is matched to the reading instead, 15.6 dB too loud, which is more than a nudge can undo. It also gets 3 s of extra pause, since the whisper counts as silence. Should there be a warning when that much sound is taken for a breath?
3. **A quiet retake is matched to a breath, with no warning.** I marked a pause that has a 0.6 s breath at 400. A retake at 6000 is matched to the reading, but one at 1200 is matched to the breath, and ends up 23.5 dB below the reading. Should "louder" have a "quieter" beside it?
4. **A ditto mark in a column of notes swallows a row.** With a `note` column that holds just `"` in two rows running, CSV takes the second row for part of the first one's note. That mistake stays in the chapter, and the run exits 0. Should a cell with a line break bring a warning?
5. **A misspelled column is ignored.** Under `nudge`, a nudge of -6 does nothing. With `form` for `from`, the demo's slate and false start go into the chapter. Both exit 0 with no warning. Should unknown columns be named?
6. **A slate in the room recording is played in the chapter, with no warning.** With 0.6 s of voice at the start of a 3 s room, that voice is heard at full level in a long pause of the retake. The program already leaves those frames out of the room's level. Should it warn of them?
7. **A small nudge can move a retake's words.** With a faint breath at 85 that ends 1 s before the words, a nudge of +0.5 keeps the breath, and the words come 1.3 s later. This did bring the "faint" warning. Should a nudge be able to change the timing that much?

### Small things
- `./quiet.raw` is refused with "the retake has to be a file inside the folder of retakes", though it is one.
- A retake that's a link to outside its folder gives exit 2 and advice about package.stet, where `../chapter.raw` gives exit 1 and the row's line.
- Marks that aren't UTF-8, as with a Windows "é" in a note, give exit 2 and no line.
- A WAV file that starts with `RF64` isn't refused, and its header counts as sound.

## 2027-01-08, second review, at de7c552

### What I tried
I looked where the first review didn't, on the built program and with synthetic audio. I found one bug. The code hasn't changed since that review, so its bug is still open too.
- 754 random runs against a sped-up copy of the plain splicer, at 8 to 96 kHz, with hiss, hum and rumble, gated retakes, fades of up to 3 s, and rooms around the length that's held in memory. The audio and the warnings were the same, and 224 more runs were rightly refused.
- Breaths, clicks, coughs and shouts beside words, marks at a recording's ends, DC offsets, a room at the wrong level, and files in other formats.
- 240 runs to one output, four at a time. 600 runs with three different bad retakes among good ones. 600 runs with a signal at a random moment. None left a draft, the overlapping and the signalled runs left a whole output, and each refusal named the earliest bad retake.
- Edits past sample 2^31 and 2^32, a chapter that's its own retake, and a run on its own output.
- Marks with lone CRs, unclosed quotes or a second header. Inputs from standard input, long and non-UTF-8 names, other spellings of an input as the output, one core, and limits on file size and open files.

### Bug: a breath beside the old sentence is timed as a word, so the narrator's pauses collapse
This happens when the marked stretch has a breath before or after the mistake, and the retake has none there. That's an ordinary case, and README.md advises leaving the breath out of a pickup. Make these files:

    import array, os
    def tone(level, seconds): return [level, -level] * round(seconds * 22050)
    def save(path, samples): open(path, "wb").write(array.array("h", samples).tobytes())
    def pause(breath): return tone(20, 0.2) + tone(breath, 0.5) + tone(20, 0.2)

    os.mkdir("takes")
    save("room.raw", tone(20, 3))
    save("takes/good.raw", tone(20, 0.5) + tone(4000, 1) + tone(20, 0.5))
    for name, breath in ("chapter.raw", 100), ("plain.raw", 20):
        save(name, tone(4000, 2) + pause(breath) + tone(4000, 1) + pause(breath) + tone(4000, 2))
    open("marks.csv", "w").write("start,end,retake\n2.1,4.7,good.raw\n")

Then run `splice chapter.raw marks.csv --retakes takes --room room.raw --rate 44100 -o out.raw`.

- **The right answer:** the retake is as long as the old sentence, so it starts at 2.9 s with 0.9 s between sentences on each side, and the chapter stays 299880 samples long. That's what plain.raw gives, which has no breaths. README.md says that the narrator's pauses are kept. NOTES.md says that the retake's first word comes as long after the cut as the old one did, likewise at its end, and that a removed sound over 10 dB below both the retake and the reading counts as silence. These breaths are 32 dB below both.
- **What it did:** the retake starts at 2.2 s, **both pauses shrink from 0.9 s to 0.2 s,** and the chapter is 238140 samples long, with exit 0 and no warning. With breaths of random noise over random hiss, they shrank to 0.2 to 0.25 s.
- **The other reading:** NOTES.md also calls any frame speech that's 10 dB above the room and within 40 dB of the voice, and "a removed sound" could mean only the whole stretch. If the owner means that, this belongs in the list below, and NOTES.md should say that a breath counts as the old sentence's first or last word.

### For the owner to decide
These follow the written rules, but each exits 0 with no warning. The worst is first. Levels are amplitudes of a 200 Hz tone, the reading is at 6000, and the hiss is 20 unless it's given.
1. **A room recording that's too loud loses soft words.** With the room's hiss at 80 and the chapter's at 20, a retake of 1 s at 6000 and then 0.5 s at 300 lost 0.4 s of the soft part, and its pauses were filled 12 dB louder than the chapter's. With the right room, it's all kept. Should the room be compared with the chapter's pauses?
2. **A mark at the very start or end can leave a word of the mistake.** The chapter starts with 30 ms of silence, a 100 ms word, a 60 ms gap and the rest of the sentence. A start of 0 is cut at 0.169 s, so the old first word is heard before the retake. The chapter's end does the same, and a `from` of 0 drops such a word from a retake. Should a recording's ends count as pauses, as they do for the "split" warning?
3. **A noise in the retake makes its words too quiet.** A 0.3 s cough at 20000 before 2 s of words at 3000 leaves the words 8.3 dB below the reading. A 20 ms click at 20000 after one 0.4 s word at 3000 leaves it 4.9 dB below. "Louder" only listens to the chapter. Should the retake get such a check?
4. **A DC offset that isn't refused still does harm.** With hiss of 5 and an offset of 30 in every file, 0.4 s of a retake's last words at 110 is lost, though it's kept with no offset. An offset of 400 in the retake alone keeps its 2 s lead-in and tail, and puts its words at 3000 about 6 dB too loud. An offset of 100 did bring "faint". Should retakes be checked, and the limit of 32 go by the hiss?
5. **A whisper in the same retake as a shout is erased.** With 1 s at 20000, 1 s at 180 and 1 s at 6000, the middle second becomes room sound, though it's 16 dB above the room. It's 41 dB below the shout. Should there be a warning when that much sound is dropped?
6. **A very short word after a breath is taken for a click.** With a 0.5 s breath at 1500 and a 100 ms word at 6000, the breath is matched to the reading, and the word is 12 dB too loud.
7. **Other formats are spliced in as noise at the reading's level.** That happened with a retake that starts as a FLAC or an AIFF file does, and with 24-bit samples. Should the first two be refused, as WAV is?

### Small things
- A retake that's trimmed right to its words has its first and last sounds faded, which takes 100 ms from each with `--fade 100ms`.
- A row of just `,,` or of spaces, as a spreadsheet may leave at the end, makes the marks refused.
- Under `ulimit -n 16`, a run stopped with exit 102 and left its draft. Limits of 8 and 12 gave exit 2.
