# Notes

## Open questions
None.

## Rules that must always hold
1. Whatever I didn't ask to replace is copied exactly, sample for sample.
2. The finished chapter is as long as the table says, and each part is where the table says.
3. No cut, in the chapter or in a retake's file, is further from my mark than I allowed.
4. Retakes that overlap are refused.
5. A retake's gain never makes it clip, whatever its nudge.
6. The SIMD code makes exactly the audio that the plain version does.
7. This run's inputs are never overwritten, and a run that fails, or that I stop with Ctrl-C, leaves no half-written chapter.
8. If my mark, in the chapter or in a retake's file, is in a pause and a cut is allowed there, the cut stays in that pause, however quiet the room.
9. A warning changes neither the audio, the table nor the exit code.
10. The finished chapter is exactly what I'd get by saving each stretch in the table as a file of its own, and naming those files instead.
11. A nudge moves no cut, and changes no other retake's gain, even one from the same file. One that's empty, absent or 0 changes nothing in the audio, the table, the warnings or the exit code.
12. A retake's words keep the old sentence's pauses, unless more room is needed, and none of its speech is cut off to fit.
13. No row of my marks is silently skipped.

## Other rules
- All audio is mono, signed 16-bit and little-endian, at one rate. A studio that records 24 bits has to convert first.
- A mark's times, including `from` and `to`, are rounded to the nearest sample, and `--reach` and `--fade` are rounded down.
- A cell that has both a line break and at least as many commas as there are columns less one is refused with the marks' other faults, by the line where its row starts. That includes the header's cells, and a lone CR counts as a line break.
- A header that runs over several lines is refused too if a later one has two times in it. That's a row, which a stray quote has joined to the header.
- A mark has to end after it starts. Marks may touch, and a cut may pass the point where they do, so that they can share one.
- For cutting, a pause is an unbroken run of five or more 10 ms frames, counted from the recording's start, none more than 10 dB above the room. It includes the points at both its ends, and may extend beyond reach. A short frame at the recording's end counts, as if the rest of it were silent.
- For cutting, a recording's start or end that isn't already in a pause is a pause of one point. It's chosen as any pause is, in the chapter and in a retake's file.
- A cut goes in the pause that has the nearest allowed point to the mark, the earlier on a tie. If no allowed point is in a pause, it may go at any of them.
- Of those points, a cut goes where there's the least energy within a fade plus 10 ms on each side. Ties go to the point nearest the mark, and then to the earlier one. No cut passes the middle of a marked stretch, rounded down.
- A `from` or a `to` is cut by those same rules, in the retake's file, whatever the other rows say. The search listens past both. One that's empty or absent is that end of the file, counts as that in finding the middle, and never moves. A `from` of 0 is a time like any other, and may move if the file starts in a pause.
- The retake is the stretch between those two cuts. Every rule about its sound treats it as a file that holds only those samples, so its frames count from its own start.
- The "split" warning comes once, after a retake's others, if any of its cuts is neither in a pause nor at an end of its recording.
- The room's level is its mean power, leaving out frames that are over 10 dB above three quarters of the others. Such a noise is still played wherever that stretch of the room is used.
- The 10 dB test for pauses and speech holds to within 0.1 dB, however quiet the room is. For that test, a room whose RMS is under 1, even digital silence, counts as 1. That goes for what a gain brings out too.
- A room recording has a DC offset, and is refused, if the mean of all its samples is more than 32 from zero, and that mean squared is more than half the mean of their squares. That's checked after the marks and the output's name, and before any retake is opened.
- Speech is any 10 ms frame that's more than 10 dB above the room and less than 40 dB below the loudest frame that isn't a click. So a click or a loud breath in a retake counts as speech, and is kept.
- A retake that's turned up also keeps what its gain brings to 10 dB above the room, if that's 13 dB above its own background. That's the median of its pauses, so a very quiet retake needs to have more pause in it than soft words.
- A level is the mean power of the speech, leaving out clicks, and then frames that are more than 10 dB below its average. In half a second of sound or more, a click is any frame that's over 10 dB above all but the loudest 100 ms.
- A retake matches the level of the sentence that it replaces, so that a whispered line stays a whisper.
- If less than half a second of speech is removed, the retake matches the reading from 5 s before the cut to 5 s after. If there's no speech there either, it keeps its own level.
- A removed sound that's more than 10 dB below both the retake and that reading is taken for a breath or hiss, and counts as silence. But if there's only a breath or hiss within 5 s of the cut, the retake is matched to that.
- A removed sound is never taken for a breath or hiss if it has 1.5 s or more of speech, not counting its pauses, and its level is no more than 20 dB below that reading.
- What a retake is matched to doesn't depend on its nudge. The nudge is added to the gain that the match calls for, or to 0 dB if the retake keeps its own level, before that gain is rounded or limited. The soft sounds that are kept and the room sound that's added go by the gain that results. Room sound itself is never nudged.
- A gain, with its nudge, is from -72 dB to +24 dB, and stops short of clipping. If that leaves a retake more than 5% quieter than the match and the nudge call for, there's a warning, and the run still succeeds.
- A cough or another noise that's longer than a click counts toward a level, since it could be a shouted word.
- For the "louder" warning, each side's level is measured by itself, in the original chapter. What's compared with them is the level that the retake is matched to plus its nudge, even if its gain falls short of that. A retake that keeps its own level isn't compared, even if it's nudged.
- A retake's hiss counts as speech if it's over 10 dB above the room and within 40 dB of the voice, so its whole lead-in and tail are kept.
- For the "faint" warning, what's kept includes whatever the gain brings out, and the retake's level is the one that its gain is worked out from.
- A sentence's words, old or new, run from the first to the last frame of speech that has at least a thirtieth of the power of its level. For a retake, that's any speech that's kept, and the level that its gain is worked out from.
- The retake's first word comes as long after the cut as the old one did, and likewise at its end, to within a frame. If only silence is removed, it's split evenly around the words.
- A retake's breath or other faint speech lies within those pauses. One that can't hold that speech and a fade grows just enough to.
- A retake is faded in and out inside its own samples, so speech that's within a fade of its very start or end is faded too.
- The pauses around a retake are filled, and so are the long ones inside it. Pauses in the rest of the chapter are copied as they are.
- Of a retake's own pauses, only 100 ms and a fade are kept beside its speech. The rest is replaced with room sound, and a pause inside the retake keeps its length.
- If a retake's background is quieter than the room, room sound is added to what's kept of its pauses. A louder background isn't reduced. That goes by whole powers, so a room whose RMS is under 1 adds none.
- Fades are equal-power, and are shortened where there are too few samples for them. The room recording repeats, with a fade at its seam.
- If another program changes the chapter or the room recording during a run, or a retake while it's in use, the run fails and saves nothing. If the marks have a `from` or a `to` column, a file is in use from the first row that names it to the last. Replacing, moving or removing the file counts, and so does changing its permissions.
- The table is printed after the save, and isn't saved. If a signal or a disk error between the two loses it, running again gives the same one.
- The output may replace any file but this run's inputs, including a retake that no mark names.
- A `from` or a `to` that isn't a time, or a `to` that isn't after `from` once rounded, is refused with the marks' other faults. That includes a `to` of 0 with no `from`.
- A nudge is an optional `+` or `-`, digits, and optionally a point with one or two more digits, from -12 to +12 inclusive. Spaces and tabs around it are ignored, as in any cell. Anything else, such as `.5`, `1.` or `1.500`, is refused with the marks' other faults.
- A `from` at or past its file's end, a `to` past it, or a stretch with no speech makes a retake that can't be used. The refusal names the row's line and the file, even if the stretch is the whole file.
- If several retakes can't be used, the earliest in the chapter is the one that's reported. But all of their names are checked first.
- These are refused: an empty room recording, a WAV file, a file with an odd number of bytes, and a retake that's outside its folder. It's a retake's whole file that's judged for those, and not its stretch. Recordings and the output have to be files, and not pipes or devices, though the output may be /dev/null.
