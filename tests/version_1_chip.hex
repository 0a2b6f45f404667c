4c4542570100000000100000000100000200000000000000020000008ae385a7 4c45424f5f000100000000000000000000000000090000009973d5c95375a65e4c45424f5f000100000000000000000000000000090000009973d5c95375a65e 763120706172742030
4c454257010000000010000000010000020000000000000004000000f8f1c063 4c45424f5d000100010000000100000000000000090000009af0be3b51138bd24c45424f5d000100010000000100000000000000090000009af0be3b51138bd2 763120706172742031
4c45425701000000001000000001000002000000000000000600000079d2a7dc 4c45424f5d000100020000000200000000000000090000006e03ee2891db84d04c45424f5d000100020000000200000000000000090000006e03ee2891db84d0 763120706172742032
4c454257010000000010000000010000020000000000000008000000eda3a6ee 4c45424f5b000100030000000300000000000000090000006d8085da495a4ebe4c45424f5b000100030000000300000000000000090000006d8085da495a4ebe 763120706172742033
4c45425701000000001000000001000002000000000000000a0000006c80c151 4c45424f5d0001000400000004000000000000000900000086e44f0e114a9bd44c45424f5d0001000400000004000000000000000900000086e44f0e114a9bd4 763120706172742034
4c45425701000000001000000001000002000000000000000c0000001e928495 4c45424f5b00010005000000050000000000000009000000856724fcc9cb51ba4c45424f5b00010005000000050000000000000009000000856724fcc9cb51ba 763120706172742035
4c45425701000000001000000001000002000000000000000e0000009fb1e32a 4c45424f5b00010006000000060000000000000009000000719474ef09035eb84c45424f5b00010006000000060000000000000009000000719474ef09035eb8 763120706172742036
4c454257010000000010000000010000020000000000000010000000367186f1 4c45424f590001000700000007000000000000000900000072171f1d0b6573344c45424f590001000700000007000000000000000900000072171f1d0b657334 763120706172742037
4c454257010000000010000000010000020000000000000012000000b752e14e 4c45424f5d00010008000000080000000000000009000000562b0c431169a4dc4c45424f5d00010008000000080000000000000009000000562b0c431169a4dc 763120706172742038
4c454257010000000010000000010000020000000000000014000000c540a48a 4c45424f5b0001000900000009000000000000000900000055a867b1c9e86eb24c45424f5b0001000900000009000000000000000900000055a867b1c9e86eb2 763120706172742039
4c4542570100000000100000000100000200000000000000160000004463c335 4c45424f690001000a0000000a000000000000000a0000003f70ef9b7cbeedc54c45424f690001000a0000000a000000000000000a0000003f70ef9b7cbeedc5 76312070617274203130
4c454257010000000010000000010000020000000000000018000000d012c207 4c45424f670001000b0000000b000000000000000a0000003cf38469e186046b4c45424f670001000b0000000b000000000000000a0000003cf38469e186046b 76312070617274203131
4c45425701000000001000000001000002000000000000001a0000005131a5b8 4c45424f670001000c0000000c000000000000000a000000c800d47a3e3c00724c45424f670001000c0000000c000000000000000a000000c800d47a3e3c0072 76312070617274203132
4c45425701000000001000000001000002000000000000001c0000002323e07c 4c45424f650001000d0000000d000000000000000a000000cb83bf883c5a2dfe4c45424f650001000d0000000d000000000000000a000000cb83bf883c5a2dfe 76312070617274203133
4c45425701000000001000000001000002000000000000001e000000a20087c3 4c45424f670001000e0000000e000000000000000a00000020e7755ca1df146d4c45424f670001000e0000000e000000000000000a00000020e7755ca1df146d 76312070617274203134
4c45425701000000001000000001000002000000000000002000000080d4c7cf 4c45424f650001000f0000000f000000000000000a00000023641eaea3b939e14c45424f650001000f0000000f000000000000000a00000023641eaea3b939e1 76312070617274203135
4c45425701000000001000000001000002000000000000002200000001f7a070 4c45424f650001001000000010000000000000000a000000d7974ebd3e2f06a24c45424f650001001000000010000000000000000a000000d7974ebd3e2f06a2 76312070617274203136
4c45425701000000001000000001000002000000000000002400000073e5e5b4 4c45424f630001001100000011000000000000000a000000d414254fe6aecccc4c45424f630001001100000011000000000000000a000000d414254fe6aecccc 76312070617274203137
4c454257010000000010000000010000020000000000000026000000f2c6820b 4c45424f670001001200000012000000000000000a000000f0283611dd3406094c45424f670001001200000012000000000000000a000000f0283611dd340609 76312070617274203138
4c45425701000000001000000001000002000000000000002800000066b78339 4c45424f650001001300000013000000000000000a000000f3ab5de3df522b854c45424f650001001300000013000000000000000a000000f3ab5de3df522b85 76312070617274203139
4c45425701000000001000000001000002000000000000002a000000e794e486 4c45424f690001001400000014000000000000000a000000a6d808af8ca9123f4c45424f690001001400000014000000000000000a000000a6d808af8ca9123f 76312070617274203230
4c45425701000000001000000001000002000000000000002c0000009586a142 4c45424f670001001500000015000000000000000a000000a55b635d1191fb914c45424f670001001500000015000000000000000a000000a55b635d1191fb91 76312070617274203231
4c45425701000000001000000001000002000000000000002e00000014a5c6fd 4c45424f670001001600000016000000000000000a00000051a8334ed159f4934c45424f670001001600000016000000000000000a00000051a8334ed159f493 76312070617274203232
4c454257010000000010000000010000020000000000000030000000bd65a326 4c45424f650001001700000017000000000000000a000000522b58bcd33fd91f4c45424f650001001700000017000000000000000a000000522b58bcd33fd91f 76312070617274203233
4c4542570100000000100000000100000200000000000000320000003c46c499 4c45424f670001001800000018000000000000000a000000b94f92686f2cfda14c45424f670001001800000018000000000000000a000000b94f92686f2cfda1 76312070617274203234
4c4542570100000000100000000100000200000000000000340000004e54815d 4c45424f650001001900000019000000000000000a000000baccf99a6d4ad02d4c45424f650001001900000019000000000000000a000000baccf99a6d4ad02d 76312070617274203235
4c454257010000000010000000010000020000000000000036000000cf77e6e2 4c45424f650001001a0000001a000000000000000a0000004e3fa989ad82df2f4c45424f650001001a0000001a000000000000000a0000004e3fa989ad82df2f 76312070617274203236
4c4542570100000000100000000100000200000000000000380000005b06e7d0 4c45424f630001001b0000001b000000000000000a0000004dbcc27b750315414c45424f630001001b0000001b000000000000000a0000004dbcc27b75031541 76312070617274203237
4c45425701000000001000000001000002000000000000003a000000da25806f 4c45424f670001001c0000001c000000000000000a0000006980d12551ebd49f4c45424f670001001c0000001c000000000000000a0000006980d12551ebd49f 76312070617274203238
4c45425701000000001000000001000002000000000000003c000000a837c5ab 4c45424f650001001d0000001d000000000000000a0000006a03bad7538df9134c45424f650001001d0000001d000000000000000a0000006a03bad7538df913 76312070617274203239
4c45425701000000001000000001000002000000000000003e0000002914a214 4c45424f670001001e0000001e000000000000000a000000d140aabcae09f03a4c45424f670001001e0000001e000000000000000a000000d140aabcae09f03a 76312070617274203330
4c454257010000000010000000010000020000000000000040000000ec9f44b3 4c45424f650001001f0000001f000000000000000a000000d2c3c14eac6fddb64c45424f650001001f0000001f000000000000000a000000d2c3c14eac6fddb6 76312070617274203331
4c4542570100000000100000000100000200000000000000420000006dbc230c 4c45424f650001002000000020000000000000000a0000002630915dc969b92d4c45424f650001002000000020000000000000000a0000002630915dc969b92d 76312070617274203332
4c4542570100000000100000000100000200000000000000440000001fae66c8 4c45424f630001002100000021000000000000000a00000025b3faaf11e873434c45424f630001002100000021000000000000000a00000025b3faaf11e87343 76312070617274203333
4c4542570100000000100000000100000200000000000000460000009e8d0177 4c45424f650001002200000022000000000000000a000000ced7307b568aad324c45424f650001002200000022000000000000000a000000ced7307b568aad32 76312070617274203334
4c4542570100000000100000000100000200000000000000480000000afc0045 4c45424f630001002300000023000000000000000a000000cd545b898e0b675c4c45424f630001002300000023000000000000000a000000cd545b898e0b675c 76312070617274203335
4c45425701000000001000000001000002000000000000004a0000008bdf67fa 4c45424f630001002400000024000000000000000a00000039a70b9a51b163454c45424f630001002400000024000000000000000a00000039a70b9a51b16345 76312070617274203336
4c45425701000000001000000001000002000000000000004c000000f9cd223e 4c45424f610001002500000025000000000000000a0000003a24606853d74ec94c45424f610001002500000025000000000000000a0000003a24606853d74ec9 76312070617274203337
4c45425701000000001000000001000002000000000000004e00000078ee4581 4c45424f650001002600000026000000000000000a0000001e187336684d840c4c45424f650001002600000026000000000000000a0000001e187336684d840c 76312070617274203338
4c454257010000000010000000010000020000000000000050000000d12e205a 4c45424f630001002700000027000000000000000a0000001d9b18c4b0cc4e624c45424f630001002700000027000000000000000a0000001d9b18c4b0cc4e62 76312070617274203339
4c4542570100000000100000000100000600000000000000c90000004dcf220f 4c45424f44000200100000008800000000000000080000006072af25bc15b3dd4c45424f44000200100000008800000000000000080000006072af25bc15b3dd 6576656e74203936
4c4542570100000000100000000100000600000000000000ca0000007446006d 4c45424f420002001100000089000000000000000800000063f1c4d7649479b34c45424f420002001100000089000000000000000800000063f1c4d7649479b3 6576656e74203937
4c4542570100000000100000000100000600000000000000cb000000ccec45b0 4c45424f46000200120000008a000000000000000800000047cdd7895f0eb3764c45424f46000200120000008a000000000000000800000047cdd7895f0eb376 6576656e74203938
4c4542570100000000100000000100000600000000000000cc000000065445a9 4c45424f44000200130000008b0000000000000008000000444ebc7b5d689efa4c45424f44000200130000008b0000000000000008000000444ebc7b5d689efa 6576656e74203939
4c4542570100000000100000000100000600000000000000cd000000befe0074 4c45424f12000100000000008c000000000000000200000021cb2ff60138f8944c45424f12000100000000008c000000000000000200000021cb2ff60138f894
4c4542570100000000100000000100000600000000000000ce00000087772216
4c4542570100000000100000000100000600000000000000cf0000003fdd67cb
4c4542570100000000100000000100000600000000000000d00000002eb747cd
4c4542570100000000100000000100000500000000000000b90000004c4957c9 4c45424f4a00020000000000780000000000000008000000ff0dac1039cc9b584c45424f4a00020000000000780000000000000008000000ff0dac1039cc9b58 6576656e74203830
4c4542570100000000100000000100000500000000000000ba00000075c075ab 4c45424f4800020001000000790000000000000008000000fc8ec7e23baab6d44c45424f4800020001000000790000000000000008000000fc8ec7e23baab6d4 6576656e74203831
4c4542570100000000100000000100000500000000000000bb000000cd6a3076 4c45424f48000200020000007a0000000000000008000000087d97f1fb62b9d64c45424f48000200020000007a0000000000000008000000087d97f1fb62b9d6 6576656e74203832
4c4542570100000000100000000100000500000000000000bc00000007d2306f 4c45424f46000200030000007b00000000000000080000000bfefc03665a50784c45424f46000200030000007b00000000000000080000000bfefc03665a5078 6576656e74203833
4c4542570100000000100000000100000500000000000000bd000000bf7875b2 4c45424f48000200040000007c0000000000000008000000e09a36d77bf3a6d24c45424f48000200040000007c0000000000000008000000e09a36d77bf3a6d2 6576656e74203834
4c4542570100000000100000000100000500000000000000be00000086f157d0 4c45424f46000200050000007d0000000000000008000000e3195d25e6cb4f7c4c45424f46000200050000007d0000000000000008000000e3195d25e6cb4f7c 6576656e74203835
4c4542570100000000100000000100000500000000000000bf0000003e5b120d 4c45424f46000200060000007e000000000000000800000017ea0d362603407e4c45424f46000200060000007e000000000000000800000017ea0d362603407e 6576656e74203836
4c4542570100000000100000000100000500000000000000c0000000437ab177 4c45424f44000200070000007f0000000000000008000000146966c424656df24c45424f44000200070000007f0000000000000008000000146966c424656df2 6576656e74203837
4c4542570100000000100000000100000500000000000000c1000000fbd0f4aa 4c45424f48000200080000008000000000000000080000003055759abe4e5a094c45424f48000200080000008000000000000000080000003055759abe4e5a09 6576656e74203838
4c4542570100000000100000000100000500000000000000c2000000c259d6c8 4c45424f460002000900000081000000000000000800000033d61e682376b3a74c45424f460002000900000081000000000000000800000033d61e682376b3a7 6576656e74203839
4c4542570100000000100000000100000500000000000000c30000007af39315 4c45424f480002000a00000082000000000000000800000088950e0341ac7eac4c45424f480002000a00000082000000000000000800000088950e0341ac7eac 6576656e74203930
4c4542570100000000100000000100000500000000000000c4000000b04b930c 4c45424f460002000b0000008300000000000000080000008b1665f1dc9497024c45424f460002000b0000008300000000000000080000008b1665f1dc949702 6576656e74203931
4c4542570100000000100000000100000500000000000000c500000008e1d6d1 4c45424f460002000c0000008400000000000000080000007fe535e2032e931b4c45424f460002000c0000008400000000000000080000007fe535e2032e931b 6576656e74203932
4c4542570100000000100000000100000500000000000000c60000003168f4b3 4c45424f440002000d0000008500000000000000080000007c665e100148be974c45424f440002000d0000008500000000000000080000007c665e100148be97 6576656e74203933
4c4542570100000000100000000100000500000000000000c700000089c2b16e 4c45424f460002000e000000860000000000000008000000970294c49ccd87044c45424f460002000e000000860000000000000008000000970294c49ccd8704 6576656e74203934
4c4542570100000000100000000100000500000000000000c8000000a519f581 4c45424f440002000f0000008700000000000000080000009481ff369eabaa884c45424f440002000f0000008700000000000000080000009481ff369eabaa88 6576656e74203935
