# A made-up console with a 32-bit, big-endian processor.
platform console
byte_order big
pointer size 4 align 4
bit_fields gcc

type bool         unsigned  size 1   align 1
type char         unsigned  size 1   align 1
type wchar_t      unsigned  size 2   align 2
type short        signed    size 2   align 2
type int          signed    size 4   align 4
type long         signed    size 4   align 4
type size_t       unsigned  size 4   align 4
type u8           unsigned  size 1   align 1
type u16          unsigned  size 2   align 2
type u32          unsigned  size 4   align 4
type u64          unsigned  size 8   align 8
type float        float     size 4   align 4
type double       float     size 8   align 8
type long_double  float     size 8   align 8
