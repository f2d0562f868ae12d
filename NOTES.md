# Notes

## Open questions
- **Is a doubtful reading "out of tolerance"?** An error may be inside the tolerance while error plus
  uncertainty isn't. That reading doesn't pass, so the tool is treated as having arrived out of
  tolerance, which is the safer choice.
- **When may a recommended interval change?** It's settled when a calibration is posted, as on a
  certificate. If it followed other tools' later results, a failed tool's interval could grow
  without the tool being seen again.
- **Should a shift against a standard change past results?** It's only reported to the laboratory,
  since it takes a check of the standard to tell whether the standard or the tools moved.

## Rules that must always hold
1. An adjustment is never counted as drift.
2. A reading passes only if its error plus its uncertainty fits within tolerance, compared in whole
   units.
3. A tool that arrived out of tolerance never has its interval lengthened.
4. A tool that left out of tolerance is never shown as fit for use.
5. A customer sees only their own tools, and only the laboratory's staff record anything.
6. A calibration that was accepted is never lost or rewritten.
