# GCC on 64-bit x86 Linux.
platform linux64
byte_order little
pointer size 8 align 8
bit_fields gcc

type bool         unsigned  size 1   align 1
type char         signed    size 1   align 1
type wchar_t      signed    size 4   align 4
type short        signed    size 2   align 2
type int          signed    size 4   align 4
type long         signed    size 8   align 8
type size_t       unsigned  size 8   align 8
type u8           unsigned  size 1   align 1
type u16          unsigned  size 2   align 2
type u32          unsigned  size 4   align 4
type u64          unsigned  size 8   align 8
type float        float     size 4   align 4
type double       float     size 8   align 8
type long_double  float     size 16  align 16  format x87
