# The format of saved bytes
This is what `save` writes and a load reads. Later releases will go on loading this version.

A *number* is an unsigned LEB128 varint of up to 64 bits and 10 bytes: 7 bits a byte, lowest first,
with the top bit set in every byte but the last.

| Part | What it holds |
|-|-|
| Header | The four bytes `SEQS`, and one byte for the version, which is 1 |
| Counts | Two numbers: how many pieces, and how many entries |
| Pieces | Two numbers each, as below. The first piece is piece 1. |
| Entries | One number each: the piece that's the whole sequence, or 0 for the empty sequence |
| Check value | The CRC-32 of all the bytes before it, as in zlib, in four bytes with the lowest first |

A piece names its parts by counting back, so 1 is the piece just before it.

| Piece | First number | Second number |
|-|-|-|
| One item, x | 0 | 2x, or -2x - 1 if x is negative |
| A pair: the piece that's a back, and then the one that's b back | 2a | b |
| A run: n copies of the piece that's a back | 2a + 1 | n, which is at least 2 |

A load fails unless the header and the check value are right, the counts match the numbers that follow,
every part is an earlier piece, every entry is a piece or 0, and no piece has more than 2^63 - 1 items.
It accepts pieces that are cut in any way, and cuts them again as its own seed says. `save` goes
through the list in order, and writes each distinct piece once, after its left part and then its right.

So "aaab" and the empty sequence are saved as these bytes, in hex:

    53 45 51 53 01   04 02   00 c2 01   03 03   00 c4 01   04 01   04 00   58 ab 98 69
    header           counts  a          aaa     b          aaab    entries check value
