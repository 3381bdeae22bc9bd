# Notes

## Open questions about the spec

- **Should the first fix after a restart wait for a second one?** Nothing can check it closely, since
  the outage could have lasted any time. The spec releases records at "the next fix", so it's believed
  at once if it's possible at all. If it was wrong, so are the records that it released.
- **May a range begin before the corrected time of the record above it?** Here it may, because that
  time is itself uncertain, and a range that was cut to fit could leave out the truth.
- **Should held records outlive a broken connection?** Here they don't. The technician still has the
  logger's file, and sending it again gives the same answers.

## Rules that must always hold

1. Every record that I send comes back once, in the order I sent it, with its values untouched, even
   when the holding buffer fills.
2. Corrected times never run backward.
3. Drift is never interpolated across a restart.
4. If my logger and its fixes are as good as I said, the true time is within the uncertainty or the
   range that I'm given.
5. A fix that my logger's clock can't account for doesn't move any record's time.
