open-16 281a69b57f33b7ec
open-few-16 27f7f10969c7161b
open-traps-16 28be90f00a941570
open-cut-16 181480d662536f9a
maze-16 738b25d46f18492f
maze-few-16 f7c61a0feaf8410e
maze-cut-16 8016ef0625164d55
open-32 2566ac76204893b4
open-few-32 13d138d3d4dec926
open-traps-32 33ccd32052fa97a8
open-cut-32 f72fa9471cb0196a
maze-32 69d2dbd173fba909
maze-few-32 e3b063075316a5d8
maze-cut-32 6e67368da6bf6b25
open-64 24b06e5927fd5278
open-few-64 5a3c30c6bf27c07b
open-traps-64 ca926b664793ff5d
open-cut-64 56f5109f28b1330c
maze-64 759969dcc4aaf15f
maze-few-64 ff3e237cff824891
maze-cut-64 0d153bc3266c5d3c
open-128 74635121c3807709
open-few-128 cc9776be93d74868
open-traps-128 68c366a6ceb3a75e
open-cut-128 2a659810cbcc30e9
maze-128 2f0d93cd3a036f50
maze-few-128 844a4c1047a6a360
maze-cut-128 452fec6e01f231ed
open-256 d701015ee7d39885
open-few-256 77964e5859b6a7eb
open-traps-256 042955d841e51480
open-cut-256 32e4c38bd6e12cfd
maze-256 effb2941bf7baeda
maze-few-256 47e17e95a37f8a0e
maze-cut-256 141a8a8f6300f4ef
