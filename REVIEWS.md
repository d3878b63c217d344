# Reviews

## 2027-01-08, at 010218c

### What I tried
All of it was on the built program, with synthetic audio. I found one bug, and all else went as README.md and NOTES.md say, apart from the small things at the end.
- README.md's three examples, and odd marks: 19 spellings of a nudge, a byte-order mark, CR LF, blank and ragged rows, repeated and misspelled columns, and notes with quotes and line breaks.
- 2,136 new random runs against the plain splicer, at 100, 250, 999 and 2,205 Hz, all with a nudge column. The audio and the warnings were the same.
- Rooms from digital silence upward, whispers, breaths, clicks, and retakes that were recorded too low or too high.
- Retakes that are links or pipes, outputs that are links, inputs or devices, a closed or full standard output, and inputs that were touched, linked or moved during a run.
- A five-hour book, from separate files and from one session, with nudges, with a reach of 10 s and a fade of 7 s, and with 50,000 marks. A reach and a fade of an hour or more, on the demo.

### Bug: with a nearly silent room, pauses aren't recognized, and a word is lost
This happens when the room's RMS is about 1 (-90 dBFS), as it may be after noise reduction. Make these files:

    import array, os
    def sound(pattern, seconds):
        size = round(seconds * 44100)
        return (pattern * size)[:size]
    def room(seconds): return sound([1, -1, 1, -1, 0], seconds)
    def pause(seconds): return sound([1, -1], seconds)
    def word(seconds): return sound([2000, -2000], seconds)
    def save(path, samples): open(path, "wb").write(array.array("h", samples).tobytes())

    os.mkdir("takes")
    save("room.raw", room(3))
    save("chapter.raw", room(1) + word(1) + pause(0.1) + word(0.08) + room(0.5) + word(1) + room(1))
    save("takes/good.raw", room(0.5) + word(1) + room(0.5))
    save("takes/blank.raw", pause(2))
    open("marks.csv", "w").write("start,end,retake\n0.9,2.05,good.raw\n")

Then run `splice chapter.raw marks.csv --retakes takes --room room.raw --rate 44100 -o out.raw`.

- **The right answer:** the end mark is in the middle of a 100 ms pause (samples 88200 to 92610) that's just 1 dB above the room. By rule 8 of NOTES.md the cut stays in that pause, and the 80 ms word after it is kept. With the samples of `room` and `pause` doubled, that's what happens: `old_end` is 90405.
- **What it did:** `old_end` is 97021, so **the word is gone, with exit 0 and no warning.**
- **With random hiss:** I put Gaussian hiss with a deviation of 1 under the room, the retake and a chapter of that shape. The word was lost in 15 of 30 runs, and all 30 gave the "split" warning, though both marks were in pauses. With a deviation of 3, no run lost it or warned.
- **A retake with no speech is accepted too.** Name blank.raw in those marks. It's 1 dB above the room, so it should be refused with exit 1, as it is with the samples doubled. The run exits 0 with only the "gain" warning, and the sentence is replaced with 2 s of hiss.

### For the owner to decide
Each of these follows the rules as they're written, but could hurt a user. The worst is first. Levels are amplitudes of a 200 Hz tone, the reading is at 6000, and the room's hiss is 20.
1. **A quiet pickup session loses soft words, with no warning.** The retake was 18 dB low: 1 s of pause, 0.5 s of soft words at 75, 2 s at 750 and 1 s of pause, with hiss of 3. As a whole file, it keeps the soft words. With `from` 0.9 and `to` 3.6, both in pauses, 0.4 s of them is gone. NOTES.md says that such a retake needs more pause than soft words, but a closely marked stretch has little pause. Should there be a warning?
2. **A whisper's retake comes out at full voice if it was recorded over 10 dB higher, with no warning.** For a 3 s whisper at 1000, a retake at 3000 is matched to it. One at 3300 is matched to the reading instead, 15.6 dB too loud, which is more than a nudge can undo. It also gets 3 s of extra pause, since the whisper counts as silence. Should there be a warning when that much sound is taken for a breath?
3. **A quiet retake is matched to a breath, with no warning.** I marked a pause that has a 0.6 s breath at 400. A retake at 6000 is matched to the reading, but one at 1200 is matched to the breath, and ends up 23.5 dB below the reading. Should "louder" have a "quieter" beside it?
4. **A ditto mark in a column of notes swallows a row.** With a `note` column that holds just `"` in two rows running, CSV takes the second row for part of the first one's note. That mistake stays in the chapter, and the run exits 0. Should a cell with a line break bring a warning?
5. **A misspelled column is ignored.** Under `nudge`, a nudge of -6 does nothing. With `form` for `from`, the demo's slate and false start go into the chapter. Both exit 0 with no warning. Should unknown columns be named?
6. **A slate in the room recording is played in the chapter, with no warning.** With 0.6 s of voice at the start of a 3 s room, that voice is heard at full level in a long pause of the retake. The program already leaves those frames out of the room's level. Should it warn of them?
7. **A small nudge can move a retake's words.** With a faint breath at 85 that ends 1 s before the words, a nudge of +0.5 keeps the breath, and the words come 1.3 s later. This did bring the "faint" warning. Should a nudge be able to change the timing that much?

### Small things
- `./quiet.raw` is refused with "the retake has to be a file inside the folder of retakes", though it is one.
- A retake that's a link to outside its folder gives exit 2 and advice about package.stet, where `../chapter.raw` gives exit 1 and the row's line.
- Marks that aren't UTF-8, as with a Windows "é" in a note, give exit 2 and no line.
- A WAV file that starts with `RF64` isn't refused, and its header counts as sound.
