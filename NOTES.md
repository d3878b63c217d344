# Notes

## Open questions
- **Which raw format?** SPEC.md doesn't say. All audio is taken to be mono, signed 16-bit and little-endian, at one rate, which the engineer has to give. A studio that records 24 bits has to convert first.
- **What does a retake's level match?** It's taken to be the sentence that it replaces, so that a whispered line stays a whisper.
- **Which pauses are filled?** Both those around a retake and the long ones inside it. Pauses in the rest of the chapter are copied as they are.

## Rules that must always hold
1. Whatever I didn't ask to replace is copied exactly, sample for sample.
2. The finished chapter is as long as the table says, and each part is where the table says.
3. No cut is further from my mark than I allowed.
4. Retakes that overlap are refused.
5. Matching a retake's level never makes it clip.
6. The SIMD code makes exactly the audio that the plain version does.
7. My recordings are never overwritten, and a run that fails leaves no half-written chapter.
