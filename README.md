# Crossword Submission Desk

An HTTP service where constructors submit crosswords and editors schedule them.
