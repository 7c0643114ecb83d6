# supersequence

Finds a short master sequence that contains each of several sequences in order, either with gaps allowed or as unbroken overlapping runs.
