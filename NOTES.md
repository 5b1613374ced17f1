# Notes

## Open questions
- **How are reporters' batches ever removed?** The spec doesn't say who may delete one, so nobody can, and the disk only fills. A draft that its source abandons stays too.
- **Who may have a token?** Anyone, since tokens are unnamed. So one person with several tokens counts as several sources, and can pad a batch to single out someone else's document. The spec counts tokens, and so does the service.
- **Whose wait has to be long?** The service takes the cautious reading: a batch below the minimum holds only submissions that have each waited the long wait. A newer one stays behind, even if its source allows small batches.
- **Which dates are "coarse dates"?** A batch shows the day of its release, and a document has no date of its own, since one would put a batch's documents back in order.

## Rules that must always hold
1. My document goes out in a batch below the minimum only if I, and every other source in it, allowed that, and only after a long wait.
2. However many files I send under one token, I count as one source.
3. Reporters never get my file's name, the time that it arrived, its place in the order of arrival, or anything that ties it to my token.
4. Reporters get nothing that I haven't confirmed, or that I've withdrawn, and no other source can see or touch my submissions.
5. What I confirm isn't lost: it's released once, unchanged, in the first round that the rules allow.
6. If a word that I listed is in my file's bytes, I'm told where before I can confirm.
7. The words that I list, and my file's name, are never saved or logged.
