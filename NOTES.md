# Notes

## Open questions about the spec
- **What is a block checksummed against?** The spec doesn't say. Here an edition comes with a SHA-256 digest for each block, as in a Metalink or a torrent, and those digests are what make it that edition. A mirror that has only a digest of the whole file can't use the package.
- **Does "about to change" have to be flushed before the write?** That would cost a flush for each scattered piece, so here it's written first and flushed later. If a power cut loses such a record, its bytes are fetched again, within the operator's limit.
- **How is the operator's tolerance measured?** Here it's the number of accepted bytes that one crash may cost, for each file.

## Rules that must always hold
1. A range is never reported as present unless its bytes are durable.
2. Pieces from different editions of a file are never combined.
3. Readers get the previous complete file until the new one has been fully verified and switched in.
4. A crash never makes me fetch more again than I said I'd tolerate, and the disk isn't flushed more often than that takes.
5. After a power cut, only the unsettled blocks are checksummed.
6. If I fetch the ranges that I'm told are needed, the file is complete.
