# Notes

## Open questions
None.

## Rules that must always hold
1. Whatever I didn't ask to replace is copied exactly, sample for sample.
2. The finished chapter is as long as the table says, and each part is where the table says.
3. No cut, in the chapter or in a retake's file, is further from my mark than I allowed.
4. Retakes that overlap are refused.
5. A retake's gain never makes it clip, whatever its nudge.
6. The SIMD code makes exactly the audio that the plain version does.
7. This run's inputs are never overwritten, and a run that fails, or that I stop with Ctrl-C, leaves no half-written chapter.
8. If my mark, in the chapter or in a retake's file, is in a pause and a cut is allowed there, the cut stays in that pause, however quiet the room.
9. A warning changes neither the audio, the table nor the exit code.
10. The finished chapter is exactly what I'd get by saving each stretch in the table as a file of its own, and naming those files instead.
11. A nudge moves no cut, and changes no other retake's gain, even one from the same file. One that's empty, absent or 0 changes nothing in the audio, the table, the warnings or the exit code.
12. A retake's words keep the old sentence's pauses, unless more room is needed, and none of its speech is cut off to fit.
13. No row of my marks is silently skipped.

## Other rules
These add to what SPEC.md and README.md say.

### Marks
- A mark's times, including `from` and `to`, are rounded to the nearest sample, and `--reach` and `--fade` are rounded down.
- A mark has to end after it starts, and once rounded, a `to` has to be after its `from`, or after 0 if it has none.
- A nudge is an optional `+` or `-`, digits, and optionally a point with one or two more digits, so `.5`, `1.` and `1.500` are refused. Spaces and tabs around any cell are ignored.
- A cell hides a row if it has a line break, even a lone CR, and at least as many commas as there are columns less one. That includes the header's cells, and it's refused by the line where its row starts. A header has a row joined to it if one of its later lines has two times in it.

### Speech and levels
- The room's level is its mean power, leaving out frames that are over 10 dB above three quarters of the others. Wherever a sound is tested for being 10 dB above it, a room whose RMS is under 1, even digital silence, counts as 1.
- Speech is any frame that's more than 10 dB above the room and less than 40 dB below the loudest frame that isn't a click. So a retake's click, loud breath or loud hiss counts as speech, and is kept.
- A retake that's turned up also keeps as speech what its gain brings to 10 dB above the room, if that's 13 dB above its own background, which is the median of its pauses.
- A level is the mean power of the speech, leaving out clicks, and then frames that are more than 10 dB below its average. In half a second of sound or more, a click is any frame that's over 10 dB above all but the loudest 100 ms. A longer noise counts, since it could be a shouted word.

### Cuts
- For cutting, a pause is an unbroken run of five or more frames, counted from the recording's start, none more than 10 dB above the room. It includes the points at both its ends, and may extend beyond reach. A short frame at the recording's end counts, as if the rest of it were silent. A start or an end that isn't already in a pause is a pause of one point.
- A cut goes in the pause that has the nearest allowed point to the mark, the earlier on a tie. There, or among all the allowed points if none is in a pause, it goes where there's the least energy within a fade plus 10 ms on each side. Ties go to the point nearest the mark, and then to the earlier one.
- No cut passes the middle of what's marked, rounded down. Marks may touch, and a cut may pass the point where they do, so that they can share one.
- A `from` or a `to` is cut whatever the other rows say, and the search listens past both. A missing one counts as its end of the file in finding the middle. A `from` of 0 is a time like any other, and may move if the file starts in a pause.

### Matching
- What's removed is a breath or hiss, and counts as silence, if it's more than 10 dB below both the retake and the reading from 5 s before the cut to 5 s after. But it's a whisper, and is matched like any sentence, if it has 1.5 s or more of speech, not counting its pauses, and is no more than 20 dB below that reading.
- If less than half a second of speech is removed, the retake matches that reading, even if it's only a breath or hiss. If there's no speech there either, the retake keeps its own level.
- What a retake is matched to doesn't depend on its nudge. The nudge is added before the gain is rounded or limited, and to 0 dB if the retake keeps its own level. The soft sounds that are kept and the room sound that's added go by the gain that results, which is at least -72 dB.
- For the "louder" warning, each side's level is measured by itself, in the original chapter. The nudged level is compared with them even if the gain falls short of it. A retake that keeps its own level isn't compared, even if it's nudged.

### Timing and room sound
- A sentence's words, old or new, run from the first to the last frame of speech that has at least a thirtieth of the power of its level. For a retake's words, and for the "faint" warning, the speech is all that's kept, and the level is the one that its gain is worked out from.
- The retake's first word comes as long after the cut as the old one did, and likewise at its end, to within a frame. If only silence is removed, it's split evenly around the words. A retake's breath or other faint speech lies within those pauses, and one that can't hold that and a fade grows just enough to.
- Of a retake's own pauses, only 100 ms and a fade are kept beside its speech. The rest is replaced with room sound, and a pause inside the retake keeps its length.
- If a retake's background is quieter than the room, room sound is added to what's kept of its pauses. A louder background isn't reduced. That goes by whole powers, so a room whose RMS is under 1 adds none.
- Fades are equal-power, and are shortened where there are too few samples for them. A retake is faded inside its own samples, so speech that's within a fade of its very start or end is faded too. The room recording repeats, with a fade at its seam.

### Refusals and failures
- These are refused: an empty room recording, a file with an odd number of bytes, and a retake that's outside its folder. It's a retake's whole file that's judged for its format, and not its stretch. Recordings and the output have to be files, and not pipes or devices, though the output may be /dev/null.
- A room recording has a DC offset if the mean of all its samples is more than 32 from zero, and that mean squared is more than half the mean of their squares.
- A retake can't be used if its `from` is at or past its file's end, its `to` is past that, or its stretch has no speech. The refusal names the row's line and the file, even if the stretch is the whole file.
- The marks' own faults, including a bad `from`, `to` or nudge, are reported before any retake is opened. So are a bad name for any retake or for the output, and after those a DC offset. If several retakes can't be used, the earliest in the chapter is the one that's reported.
- If another program changes the chapter or the room recording during a run, or a retake while it's in use, nothing is saved. If the marks have a `from` or a `to` column, a file is in use from the first row that names it to the last. Replacing, moving or removing the file counts, and so does changing its permissions.
- The table is printed after the save, and isn't saved.
