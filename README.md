# Audiobook Retake Splicer

`splice` drops rerecorded sentences into a chapter. It moves each rough mark to a quiet point, brings the retake to the level of the sentence that it replaces, keeps the narrator's pauses and fills them with the studio's own background sound. It saves the finished chapter, and prints a table of how the timings moved.

## Try it

    stet build -o tmp/splice
    mkdir -p tmp/demo && cd tmp/demo
    python3 ../../demo/make_session.py
    ../splice chapter.raw marks.csv --retakes takes --room room.raw --rate 44100 -o finished.raw

All audio is raw: **mono, signed 16-bit, little-endian**, at the one rate that you give. `--room` is a few seconds of the silent studio. The marks are CSV, in any order. Each gives roughly where a mistake starts and ends, in seconds, M:SS or H:MM:SS, and a file in the `--retakes` folder:

    start,end,retake
    4.05,5.9,quiet.raw
    0:09.7,0:12.3,loud.raw

`--reach 200ms` is how far a cut may be from its mark, and `--fade 10ms` is the length of each crossfade. Those are the defaults. The example prints:

    part,old_start,old_end,new_start,new_end,moved,old_time,new_time,gain_db,retake
    chapter,0,169870,0,169870,0,0:00:00.000,0:00:00.000,,
    retake,169870,267295,169870,304780,0,0:00:03.851,0:00:03.851,6.25,quiet.raw
    chapter,267295,423752,304780,461237,37485,0:00:06.061,0:00:06.911,,
    retake,423752,537109,461237,552544,37485,0:00:09.608,0:00:10.458,-7.74,loud.raw
    chapter,537109,705600,552544,721035,15435,0:00:12.179,0:00:12.529,,

Positions count samples from 0, and an end is the first sample after its part. `moved` is how many samples later the part now starts, and the two times are its start. A `chapter` row is an exact copy, since the fades are inside the `retake` rows. The last `new_end` is the length of the finished chapter.

It exits with 1 if the marks or a recording are refused, and with 2 for a bad option or a file that can't be read or written. With 3, the chapter was saved but the table couldn't be printed. NOTES.md has the finer rules.

The chapter is written to a hidden draft beside the output, which takes its place once it's whole. Ctrl-C, SIGTERM and SIGHUP stop the run and remove the draft. If one comes at the very end, the whole chapter may be saved without its table. After `kill -9`, a crash, a power cut, a second Ctrl-C or a disk that stalls for 30 s after the signal, the draft (`.NAME.….saving~`) stays until the next run to that output, and is safe to delete.

## Speed
A ten-hour book at 44.1 kHz with 2,000 retakes (3 GB, from bench/make_book.py) takes about 1.3 s and 5 MB on four cores, with its files in the system's cache. That's as long as a bare copy of the chapter takes, since the system lets only one core write to a file at a time. Replacing an earlier output adds about 0.7 s.

No recording is held in memory. Memory grows slowly with the number of retakes and the length of the longest, and with `--reach` and `--fade`. An output that's a link or a device is written by one core.

## What's proved
- The SIMD code that applies gains, crossfades, and loops and mixes the room sound (src/kernels.stet) gives exactly the samples that its plain version does (src/plain.stet).
- The cuts that are chosen for a mark are within reach of it and inside the chapter. That they come after the previous mark's is checked for every retake, as it's added to the table.
- Marks that overlap or run past the chapter are refused, and none is dropped. Valid marks are accepted if they're in order. Accepting them in another order is only tested, as is turning their times into samples.
- The table's rows follow each other from 0 with no gap, in the old chapter and the new, and a copied part keeps its length.
- The peak that's measured covers each block of a retake that's been read, and the gain that's chosen takes no sample within that peak past full scale. That all of the retake is read for this is only tested. Where two loud sounds add up in a fade, the sum stops at full scale.

## What's only tested
- The saved file agrees with the printed table: its length matches, and each `chapter` row is copied exactly.
- The audio is the same however it's divided among blocks and cores.
- Each cut is the quietest that's allowed, levels match, and the pauses and fades are where they should be. The SIMD code that searches for cuts and measures levels is compared with plain versions. The built program is compared with a plain splicer in Python, sample for sample. All of the test audio is synthetic.
- No input is overwritten, and a crash or a full disk leaves the old output or the new one.
