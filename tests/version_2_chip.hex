4c45425780000000001000000001008002000000000000000200000000339b3f 4c45424f5c000100000000000100000000000080090000009973d5c9254cfec14c45424f5c000100000000000100000000000080090000009973d5c9254cfec1 763120706172742030
4c454257800000000010000000010080040000000000000059010000db5d5aeb
4c454257800000000010000000010080020000000000000006000000f302b944 4c45424f5a000100010000000300000000000080090000009af0be3b0eadccbc4c45424f5a000100010000000300000000000080090000009af0be3b0eadccbc 763120706172742031
4c45425780000000001000000001008004000000000000005a010000e2d47889
4c45425780000000001000000001008002000000000000000a000000e650dfc9 4c45424f5a000100020000000500000000000080090000006e03ee28dbc4cb8a4c45424f5a000100020000000500000000000080090000006e03ee28dbc4cb8a 763120706172742032
4c45425780000000001000000001008004000000000000005b0100005a7e3d54
4c45425780000000001000000001008002000000000000000e0000001561fdb2 4c45424f58000100030000000700000000000080090000006d8085da2ac21e154c45424f58000100030000000700000000000080090000006d8085da2ac21e15 763120706172742033
4c45425780000000001000000001008004000000000000005c01000090c63d4d
4c4542578000000000100000000100800200000000000000120000003d82ffd6 4c45424f5a0001000400000009000000000000800900000086e44f0e7117c5e64c45424f5a0001000400000009000000000000800900000086e44f0e7117c5e6 763120706172742034
4c45425780000000001000000001008004000000000000005d010000286c7890
4c454257800000000010000000010080020000000000000016000000ceb3ddad 4c45424f58000100050000000b0000000000008009000000856724fc801110794c45424f58000100050000000b0000000000008009000000856724fc80111079 763120706172742035
4c45425780000000001000000001008004000000000000005e01000011e55af2
4c45425780000000001000000001008002000000000000001a000000dbe1bb20 4c45424f58000100060000000d0000000000008009000000719474ef5578174f4c45424f58000100060000000d0000000000008009000000719474ef5578174f 763120706172742036
4c45425780000000001000000001008004000000000000005f010000a94f1f2f
4c45425780000000001000000001008002000000000000001e00000028d0995b 4c45424f56000100070000000f000000000000800900000072171f1d3b2006f24c45424f56000100070000000f000000000000800900000072171f1d3b2006f2 763120706172742037
4c45425780000000001000000001008004000000000000006001000033311afe
4c4542578000000000100000000100800200000000000000220000008b27bee8 4c45424f5a00010008000000110000000000008009000000562b0c4325b0d83e4c45424f5a00010008000000110000000000008009000000562b0c4325b0d83e 763120706172742038
4c4542578000000000100000000100800400000000000000610100008b9b5f23
4c45425780000000001000000001008002000000000000002600000078169c93 4c45424f580001000900000013000000000000800900000055a867b1d4b60da14c45424f580001000900000013000000000000800900000055a867b1d4b60da1 763120706172742039
4c454257800000000010000000010080040000000000000062010000b2127d41
4c45425780000000001000000001008002000000000000002a0000006d44fa1e 4c45424f660001000a00000015000000000000800a0000003f70ef9beb1f42c04c45424f660001000a00000015000000000000800a0000003f70ef9beb1f42c0 76312070617274203130
4c4542578000000000100000000100800400000000000000630100000ab8389c
4c45425780000000001000000001008002000000000000002e0000009e75d865 4c45424f640001000b00000017000000000000800a0000003cf384691a19975f4c45424f640001000b00000017000000000000800a0000003cf384691a19975f 76312070617274203131
4c454257800000000010000000010080040000000000000064010000c0003885
4c454257800000000010000000010080020000000000000032000000b696da01 4c45424f640001000c00000019000000000000800a000000c800d47a1c817a3d4c45424f640001000c00000019000000000000800a000000c800d47a1c817a3d 76312070617274203132
4c45425780000000001000000001008004000000000000006501000078aa7d58
4c45425780000000001000000001008002000000000000003600000045a7f87a 4c45424f620001000d0000001b000000000000800a000000cb83bf88376048404c45424f620001000d0000001b000000000000800a000000cb83bf8837604840 76312070617274203133
4c45425780000000001000000001008004000000000000006601000041235f3a
4c45425780000000001000000001008002000000000000003a00000050f59ef7 4c45424f640001000e0000001d000000000000800a00000020e7755c65a39e054c45424f640001000e0000001d000000000000800a00000020e7755c65a39e05 76312070617274203134
4c454257800000000010000000010080040000000000000067010000f9891ae7
4c45425780000000001000000001008002000000000000003e000000a3c4bc8c 4c45424f620001000f0000001f000000000000800a00000023641eae4e42ac784c45424f620001000f0000001f000000000000800a00000023641eae4e42ac78 76312070617274203135
4c454257800000000010000000010080040000000000000068010000d5525e08
4c454257800000000010000000010080020000000000000042000000e76c3d94 4c45424f620001001000000021000000000000800a000000d7974ebd5388d3e54c45424f620001001000000021000000000000800a000000d7974ebd5388d3e5 76312070617274203136
4c4542578000000000100000000100800400000000000000690100006df81bd5
4c454257800000000010000000010080020000000000000046000000145d1fef 4c45424f600001001100000023000000000000800a000000d414254fa28e067a4c45424f600001001100000023000000000000800a000000d414254fa28e067a 76312070617274203137
4c45425780000000001000000001008004000000000000006a010000547139b7
4c45425780000000001000000001008002000000000000004a000000010f7962 4c45424f640001001200000025000000000000800a000000f02836118cb5c48b4c45424f640001001200000025000000000000800a000000f02836118cb5c48b 76312070617274203138
4c45425780000000001000000001008004000000000000006b010000ecdb7c6a
4c45425780000000001000000001008002000000000000004e000000f23e5b19 4c45424f620001001300000027000000000000800a000000f3ab5de3a754f6f64c45424f620001001300000027000000000000800a000000f3ab5de3a754f6f6 76312070617274203139
4c45425780000000001000000001008004000000000000006c01000026637c73
4c454257800000000010000000010080020000000000000052000000dadd597d 4c45424f660001001400000029000000000000800a000000a6d808af683405f74c45424f660001001400000029000000000000800a000000a6d808af683405f7 76312070617274203230
4c45425780000000001000000001008004000000000000006d0100009ec939ae
4c45425780000000001000000001008002000000000000005600000029ec7b06 4c45424f64000100150000002b000000000000800a000000a55b635d9932d0684c45424f64000100150000002b000000000000800a000000a55b635d9932d068 76312070617274203231
4c45425780000000001000000001008004000000000000006e010000a7401bcc
4c45425780000000001000000001008002000000000000005a0000003cbe1d8b 4c45424f64000100160000002d000000000000800a00000051a8334e4c5bd75e4c45424f64000100160000002d000000000000800a00000051a8334e4c5bd75e 76312070617274203232
4c45425780000000001000000001008004000000000000006f0100001fea5e11
4c45425780000000001000000001008002000000000000005e000000cf8f3ff0 4c45424f62000100170000002f000000000000800a000000522b58bc67bae5234c45424f62000100170000002f000000000000800a000000522b58bc67bae523 76312070617274203233
4c4542578000000000100000000100800400000000000000700100000e807e17
4c4542578000000000100000000100800200000000000000620000006c781843 4c45424f640001001800000031000000000000800a000000b94f9268406b0c9b4c45424f640001001800000031000000000000800a000000b94f9268406b0c9b 76312070617274203234
4c454257800000000010000000010080040000000000000071010000b62a3bca
4c4542578000000000100000000100800200000000000000660000009f493a38 4c45424f620001001900000033000000000000800a000000baccf99a6b8a3ee64c45424f620001001900000033000000000000800a000000baccf99a6b8a3ee6 76312070617274203235
4c4542578000000000100000000100800400000000000000720100008fa319a8
4c45425780000000001000000001008002000000000000006a0000008a1b5cb5 4c45424f620001001a00000035000000000000800a0000004e3fa989bee339d04c45424f620001001a00000035000000000000800a0000004e3fa989bee339d0 76312070617274203236
4c45425780000000001000000001008004000000000000007301000037095c75
4c45425780000000001000000001008002000000000000006e000000792a7ece 4c45424f600001001b00000037000000000000800a0000004dbcc27b4fe5ec4f4c45424f600001001b00000037000000000000800a0000004dbcc27b4fe5ec4f 76312070617274203237
4c454257800000000010000000010080040000000000000074010000fdb15c6c
4c45425780000000001000000001008002000000000000007200000051c97caa 4c45424f640001001c00000039000000000000800a0000006980d125b22fc4ea4c45424f640001001c00000039000000000000800a0000006980d125b22fc4ea 76312070617274203238
4c454257800000000010000000010080040000000000000075010000451b19b1
4c454257800000000010000000010080020000000000000076000000a2f85ed1 4c45424f620001001d0000003b000000000000800a0000006a03bad799cef6974c45424f620001001d0000003b000000000000800a0000006a03bad799cef697 76312070617274203239
4c4542578000000000100000000100800400000000000000760100007c923bd3
4c45425780000000001000000001008002000000000000007a000000b7aa385c 4c45424f640001001e0000003d000000000000800a000000d140aabcab0c10684c45424f640001001e0000003d000000000000800a000000d140aabcab0c1068 76312070617274203330
4c454257800000000010000000010080040000000000000077010000c4387e0e
4c45425780000000001000000001008002000000000000007e000000449b1a27 4c45424f620001001f0000003f000000000000800a000000d2c3c14e80ed22154c45424f620001001f0000003f000000000000800a000000d2c3c14e80ed2215 76312070617274203331
4c454257800000000010000000010080040000000000000078010000e8e33ae1
4c4542578000000000100000000100800200000000000000820000003ffa3b6d 4c45424f620001002000000041000000000000800a0000002630915de744d2244c45424f620001002000000041000000000000800a0000002630915de744d224 76312070617274203332
4c45425780000000001000000001008004000000000000007901000050497f3c
4c454257800000000010000000010080020000000000000086000000cccb1916 4c45424f600001002100000043000000000000800a00000025b3faaf164207bb4c45424f600001002100000043000000000000800a00000025b3faaf164207bb 76312070617274203333
4c45425780000000001000000001008004000000000000007a01000069c05d5e
4c45425780000000001000000001008002000000000000008a000000d9997f9b 4c45424f620001002200000045000000000000800a000000ced7307b9e66361c4c45424f620001002200000045000000000000800a000000ced7307b9e66361c 76312070617274203334
4c45425780000000001000000001008004000000000000007b010000d16a1883
4c45425780000000001000000001008002000000000000008e0000002aa85de0 4c45424f600001002300000047000000000000800a000000cd545b896f60e3834c45424f600001002300000047000000000000800a000000cd545b896f60e383 76312070617274203335
4c45425780000000001000000001008004000000000000007c0100001bd2189a
4c454257800000000010000000010080020000000000000092000000024b5f84 4c45424f600001002400000049000000000000800a00000039a70b9a69f80ee14c45424f600001002400000049000000000000800a00000039a70b9a69f80ee1 76312070617274203336
4c45425780000000001000000001008004000000000000007d010000a3785d47
4c454257800000000010000000010080020000000000000096000000f17a7d 4c45424f5e000100250000004b000000000000800a0000003a2460687bda0ed74c45424f5e000100250000004b000000000000800a0000003a2460687bda0ed7 76312070617274203337
4c45425780000000001000000001008004000000000000007e0100009af17f25
4c45425780000000001000000001008002000000000000009a000000e4281b72 4c45424f62000100260000004d000000000000800a0000001e1873366c22fe6d4c45424f62000100260000004d000000000000800a0000001e1873366c22fe6d 76312070617274203338
4c45425780000000001000000001008004000000000000007f010000225b3af8
4c45425780000000001000000001008002000000000000009e00000017193909 4c45424f60000100270000004f000000000000800a0000001d9b18c49d242bf24c45424f60000100270000004f000000000000800a0000001d9b18c49d242bf2 76312070617274203339
4c45425780000000001000000001008004000000000000008001000060b339d0
4c454257800000000010000000010080040000000000000081010000d8197c0d
4c454257800000000010000000010080040000000000000082010000e1905e6f
4c454257800000000010000000010080040000000000000083010000593a1bb2
4c45425780000000001000000001008004000000000000008401000093821bab
4c4542578000000000100000000100800400000000000000850100002b285e76
4c45425780000000001000000001008004000000000000008601000012a17c14
4c454257800000000010000000010080040000000000000087010000aa0b39c9
4c45425780000000001000000001008004000000000000008801000086d07d26
4c4542578000000000100000000100800400000000000000890100003e7a38fb
4c45425780000000001000000001008004000000000000008a01000007f31a99
4c45425780000000001000000001008004000000000000008b010000bf595f44
4c45425780000000001000000001008004000000000000008c01000075e15f5d
4c454257800000000010000000010080030000000000000043010000118048dd 4c45424f4800020000000000b40000000000008008000000ff0dac10f75ec8294c45424f4800020000000000b40000000000008008000000ff0dac10f75ec829 6576656e74203830
4c45425780000000001000000001008003000000000000002f0100006899ad2c 4c45424f4600020001000000b50000000000008008000000fc8ec7e26a6621874c45424f4600020001000000b50000000000008008000000fc8ec7e26a662187 6576656e74203831
4c454257800000000010000000010080030000000000000044010000db3848c4 4c45424f4600020002000000b60000000000008008000000087d97f1aaae2e854c45424f4600020002000000b60000000000008008000000087d97f1aaae2e85 6576656e74203832
4c45425780000000001000000001008003000000000000003001000079f38d2a 4c45424f4400020003000000b700000000000080080000000bfefc03a8c803094c45424f4400020003000000b700000000000080080000000bfefc03a8c80309 6576656e74203833
4c45425780000000001000000001008003000000000000004501000063920d19 4c45424f4600020004000000b80000000000008008000000e09a36d70d10d4084c45424f4600020004000000b80000000000008008000000e09a36d70d10d408 6576656e74203834
4c454257800000000010000000010080030000000000000031010000c159c8f7 4c45424f4400020005000000b90000000000008008000000e3195d250f76f9844c45424f4400020005000000b90000000000008008000000e3195d250f76f984 6576656e74203835
4c4542578000000000100000000100800300000000000000460100005a1b2f7b 4c45424f4400020006000000ba000000000000800800000017ea0d36cfbef6864c45424f4400020006000000ba000000000000800800000017ea0d36cfbef686 6576656e74203836
4c454257800000000010000000010080030000000000000032010000f8d0ea95 4c45424f4200020007000000bb0000000000008008000000146966c4173f3ce84c45424f4200020007000000bb0000000000008008000000146966c4173f3ce8 6576656e74203837
4c454257800000000010000000010080030000000000000047010000e2b16aa6 4c45424f4600020008000000bc00000000000080080000003055759a2a1c0e894c45424f4600020008000000bc00000000000080080000003055759a2a1c0e89 6576656e74203838
4c454257800000000010000000010080030000000000000033010000407aaf48 4c45424f4400020009000000bd000000000000800800000033d61e68287a23054c45424f4400020009000000bd000000000000800800000033d61e68287a2305 6576656e74203839
4c454257800000000010000000010080030000000000000048010000ce6a2e49 4c45424f460002000a000000be000000000000800800000088950e03d5fe2a2c4c45424f460002000a000000be000000000000800800000088950e03d5fe2a2c 6576656e74203930
4c4542578000000000100000000100800300000000000000340100008ac2af51 4c45424f440002000b000000bf00000000000080080000008b1665f1d79807a04c45424f440002000b000000bf00000000000080080000008b1665f1d79807a0 6576656e74203931
4c45425780000000001000000001008003000000000000004901000076c06b94 4c45424f440002000c000000c000000000000080080000007fe535e212d614524c45424f440002000c000000c000000000000080080000007fe535e212d61452 6576656e74203932
4c4542578000000000100000000100800300000000000000350100003268ea8c 4c45424f420002000d000000c100000000000080080000007c665e10ca57de3c4c45424f420002000d000000c100000000000080080000007c665e10ca57de3c 6576656e74203933
4c45425780000000001000000001008003000000000000004a0100004f4949f6 4c45424f440002000e000000c20000000000008008000000970294c48d35004d4c45424f440002000e000000c20000000000008008000000970294c48d35004d 6576656e74203934
4c4542578000000000100000000100800300000000000000360100000be1c8ee 4c45424f420002000f000000c300000000000080080000009481ff3655b4ca234c45424f420002000f000000c300000000000080080000009481ff3655b4ca23 6576656e74203935
4c45425780000000001000000001008003000000000000004b010000f7e30c2b 4c45424f4200020010000000c400000000000080080000006072af25502536ff4c45424f4200020010000000c400000000000080080000006072af25502536 6576656e74203936
4c454257800000000010000000010080030000000000000037010000b34b8d33 4c45424f4000020011000000c5000000000000800800000063f1c4d752431b734c45424f4000020011000000c5000000000000800800000063f1c4d752431b73 6576656e74203937
4c45425780000000001000000001008003000000000000004c0100003d5b0c32 4c45424f4400020012000000c6000000000000800800000047cdd78969d9d1b64c45424f4400020012000000c6000000000000800800000047cdd78969d9d1b6 6576656e74203938
4c4542578000000000100000000100800300000000000000380100009f90c9dc 4c45424f4200020013000000c70000000000008008000000444ebc7bb1581bd84c45424f4200020013000000c70000000000008008000000444ebc7bb1581bd8 6576656e74203939
4c45425780000000001000000001008003000000000000004d01000085f149ef
4c454257800000000010000000010080030000000000000039010000273a8c01
4c45425780000000001000000001008003000000000000004e010000bc786b8d
4c45425780000000001000000001008003000000000000003a0100001eb3ae63
4c45425780000000001000000001008003000000000000004f01000004d22e50
4c45425780000000001000000001008003000000000000003b010000a619ebbe
4c45425780000000001000000001008003000000000000005001000015b80e56
4c45425780000000001000000001008003000000000000003c0100006ca1eba7
4c454257800000000010000000010080030000000000000051010000ad124b8b
4c454257800000000010000000010080030000000000000052010000949b69e9
4c4542578000000000100000000100800300000000000000530100002c312c34
4c454257800000000010000000010080030000000000000054010000e6892c2d
4c4542578000000000100000000100800300000000000000550100005e2369f0
4c45425780000000001000000001008003000000000000005601000067aa4b92
4c454257800000000010000000010080030000000000000057010000df000e4f
4c454257800000000010000000010080030000000000000058010000f3db4aa0
