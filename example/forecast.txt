# A made-up January night over southwest Iceland. North is at the top.
# The sky clears from the northeast, until a new front arrives from the west.

glow
  0   0   0   0   0   0   0   0   0   0   0   0   0   0   0   0
  0   0   0   0   0   1   1   1   0   0   0   0   0   0   0   0
  0   0   0   0   3   9  13   9   3   0   0   0   0   0   0   0
  0   0   0   2  11  35  52  35  11   2   0   0   0   0   0   0
  0   0   1   3  20  65  97  65  20   3   0   0   0   0   0   0
  0   6  17   9  18  56  83  56  17   2   0   1   0   0   0   0
  1  17  45  18   8  22  32  22   7   1   5  13   5   0   0   0
  0   6  17   6   2   4   6   4   1   1  13  35  13   1   0   0

high
 17  20  21  20  18  14  10   7   5   5   7  11  15  18  21  21
 20  23  24  23  21  17  13  10   8   8  10  14  18  21  24  24
 23  26  27  26  24  20  16  13  11  11  13  17  21  24  27  27
 26  29  30  29  27  23  19  16  14  14  16  20  24  27  30  30
 29  32  33  32  30  26  22  19  17  17  19  23  27  30  33  33
 32  35  36  35  33  29  25  22  20  20  22  26  30  33  36  36
 35  38  39  38  36  32  28  25  23  23  25  29  33  36  39  39
 38  41  42  41  39  35  31  28  26  26  28  32  36  39  42  42

hour 20:00 sun -24.2 moon 21 lit 55
low
 83  75  60  43  33  32  34  29  16   0   0   0   0   0   0   0
 99  92  77  60  50  49  51  46  33  15   3   0   2   0   0   0
100 100  94  77  67  66  68  63  50  32  20  17  19  16   5   0
100 100 100  94  84  83  85  80  67  49  37  34  35  33  22   5
100 100 100 100 100 100 100  97  83  66  54  51  52  50  39  22
100 100 100 100 100 100 100 100 100  83  71  67  69  67  56  39
100 100 100 100 100 100 100 100 100 100  88  84  86  84  73  56
100 100 100 100 100 100 100 100 100 100 100 100 100 100  90  73
middle
  0   1   4   9  19  33  50  64  69  64  50  33  19   9   4   1
  0   1   4  10  20  36  54  69  75  69  54  36  20  10   4   1
  0   1   4   9  19  33  50  64  69  64  50  33  19   9   4   1
  0   1   3   7  15  26  39  50  54  50  39  26  15   7   3   1
  0   1   2   5  10  17  26  33  36  33  26  17  10   5   2   1
  0   0   1   3   6  10  15  19  20  19  15  10   6   3   1   0
  0   0   1   1   3   5   7   9  10   9   7   5   3   1   1   0
  0   0   0   1   1   2   3   4   4   4   3   2   1   1   0   0
aurora
 51  51  51  51  51  51  51  51  51  51  51  51  51  51  51  51
 49  49  49  49  49  49  49  49  49  49  49  49  49  49  49  49
 47  47  47  47  47  47  47  47  47  47  47  47  47  47  47  47
 45  45  45  45  45  45  45  45  45  45  45  45  45  45  45  45
 43  43  43  43  43  43  43  43  43  43  43  43  43  43  43  43
 41  41  41  41  41  41  41  41  41  41  41  41  41  41  41  41
 39  39  39  39  39  39  39  39  39  39  39  39  39  39  39  39
 37  37  37  37  37  37  37  37  37  37  37  37  37  37  37  37

hour 21:00 sun -30.6 moon 17.5 lit 55
low
 44  29  12   2   1   3   0   0   0   0   0   0   0   0   0   0
 61  46  29  19  18  20  15   2   0   0   0   0   0   0   0   0
 78  63  46  36  35  36  32  18   1   0   0   0   0   0   0   0
 95  79  63  53  52  53  49  35  18   6   2   4   2   0   0   0
100  96  80  70  69  70  66  52  35  23  19  21  19   8   0   0
100 100  96  87  86  87  83  69  52  39  36  38  36  25   8   0
100 100 100 100 100 100 100  86  69  56  53  55  53  42  24  10
100 100 100 100 100 100 100 100  86  73  70  72  70  59  41  27
middle
  0   0   0   1   2   5  10  20  32  45  53  53  45  32  20  10
  0   0   0   1   2   6  13  25  41  58  68  68  58  41  25  13
  0   0   0   1   2   6  14  28  45  62  73  73  62  45  28  14
  0   0   0   1   2   6  13  25  41  58  68  68  58  41  25  13
  0   0   0   1   2   5  10  20  32  45  53  53  45  32  20  10
  0   0   0   0   1   3   7  13  22  30  35  35  30  22  13   7
  0   0   0   0   1   2   4   7  12  17  20  20  17  12   7   4
  0   0   0   0   0   1   2   4   6   8  10  10   8   6   4   2
aurora
 64  64  64  64  64  64  64  64  64  64  64  64  64  64  64  64
 62  62  62  62  62  62  62  62  62  62  62  62  62  62  62  62
 60  60  60  60  60  60  60  60  60  60  60  60  60  60  60  60
 58  58  58  58  58  58  58  58  58  58  58  58  58  58  58  58
 56  56  56  56  56  56  56  56  56  56  56  56  56  56  56  56
 54  54  54  54  54  54  54  54  54  54  54  54  54  54  54  54
 52  52  52  52  52  52  52  52  52  52  52  52  52  52  52  52
 50  50  50  50  50  50  50  50  50  50  50  50  50  50  50  50

hour 22:00 sun -36.7 moon 12 lit 55
low
 15   0   0   0   0   0   0   0   0   0   0   0   0   0   0   0
 39   2   0   0   0   0   0   0   0   0   0   0   0   0   0   0
 64  26   5   4   5   1   0   0   0   0   0   0   0   0   0   0
 90  51  22  21  22  18   4   0   0   0   0   0   0   0   0   0
100  77  45  38  39  35  21   4   0   0   0   0   0   0   0   0
100 100  71  54  56  51  38  21   8   5   7   5   0   0   0   0
100 100  97  74  73  68  55  37  25  22  24  22  10   0   0   0
100 100 100  99  90  85  72  54  42  39  41  39  27  10   0   0
middle
  0   0   0   0   0   0   1   2   5  10  17  26  33  36  33  26
  0   0   0   0   0   0   1   3   7  15  26  39  50  54  50  39
  0   0   0   0   0   0   1   4   9  19  33  50  64  69  64  50
  0   0   0   0   0   0   1   4  10  20  36  54  69  75  69  54
  ?   ?   ?   0   0   0   1   4   9  19  33  50  64  69  64  50
  ?   ?   ?   0   0   0   1   3   7  15  26  39  50  54  50  39
  ?   ?   ?   0   0   0   1   2   5  10  17  26  33  36  33  26
  ?   ?   ?   0   0   0   0   1   3   6  10  15  19  20  19  15
aurora
 80  80  80  80  80  80  80  80  80  80  80  80  80  80  80  80
 78  78  78  78  78  78  78  78  78  78  78  78  78  78  78  78
 76  76  76  76  76  76  76  76  76  76  76  76  76  76  76  76
 74  74  74  74  74  74  74  74  74  74  74  74  74  74  74  74
 72  72  72  72  72  72  72  72  72  72  72  72  72  72  72  72
 70  70  70  70  70  70  70  70  70  70  70  70  70  70  70  70
 68  68  68  68  68  68  68  68  68  68  68  68  68  68  68  68
 66  66  66  66  66  66  66  66  66  66  66  66  66  66  66  66

hour 23:00 sun -42.1 moon 6 lit 55
low
 73  51  29   7   0   0   0   0   0   0   0   0   0   0   0   0
 81  59  37  15   0   0   0   0   0   0   0   0   0   0   0   0
 90  68  46  24   2   0   0   0   0   0   0   0   0   0   0   0
 99  77  55  33  11   0   0   0   0   0   0   0   0   0   0   0
100  93  70  50  23   0   0   0   0   0   0   0   0   0   0   0
100 100  96  75  49  13   0   0   0   0   0   0   0   0   0   0
100 100 100 100  75  39   6   0   0   0   0   0   0   0   0   0
100 100 100 100 100  65  25  11   8   9   7   0   0   0   0   0
middle
  0   0   0   0   0   0   0   0   0   1   2   4   7  12  17  20
  0   0   0   0   0   0   0   0   0   1   3   7  13  22  30  35
  0   0   0   0   0   0   0   0   1   2   5  10  20  32  45  53
  0   0   0   0   0   0   0   0   1   2   6  13  25  41  58  68
  0   0   0   0   0   0   0   0   1   2   6  14  28  45  62  73
  0   0   0   0   0   0   0   0   1   2   6  13  25  41  58  68
  0   0   0   0   0   0   0   0   1   2   5  10  20  32  45  53
  0   0   0   0   0   0   0   0   0   1   3   7  13  22  30  35
aurora
 94  94  94  94  94  94  94  94  94  94  94  94  94  94  94  94
 92  92  92  92  92  92  92  92  92  92  92  92  92  92  92  92
 90  90  90  90  90  90  90  90  90  90  90  90  90  90  90  90
 88  88  88  88  88  88  88  88  88  88  88  88  88  88  88  88
 86  86  86  86  86  86  86  86  86  86  86  86  86  86  86  86
 84  84  84  84  84  84  84  84  84  84  84  84  84  84  84  84
 82  82  82  82  82  82  82  82  82  82  82  82  82  82  82  82
 80  80  80  80  80  80  80  80  80  80  80  80  80  80  80  80

hour 00:00 sun -46 moon -0.5 lit 55
low
100 100  86  64  42  20   0   0   0   0   0   0   0   0   0   0
100 100  95  73  51  29   7   0   0   0   0   0   0   0   0   0
100 100 100  81  59  37  15   0   0   0   0   0   0   0   0   0
100 100 100  90  68  46  24   2   0   0   0   0   0   0   0   0
100 100 100  99  77  55  33  11   0   0   0   0   0   0   0   0
100 100 100 100  86  64  42  20   0   0   0   0   0   0   0   0
100 100 100 100  95  73  51  29   7   0   0   0   0   0   0   0
100 100 100 100 100  81  59  37  15   0   0   0   0   0   0   0
middle
  0   0   0   0   0   0   0   0   0   0   0   0   1   1   3   5
  0   0   0   0   0   0   0   0   0   0   0   0   1   3   6  10
  0   0   0   0   0   0   0   0   0   0   0   1   2   5  10  17
  0   0   0   0   0   0   0   0   0   0   0   1   3   7  15  26
  0   0   0   0   0   0   0   0   0   0   0   1   4   9  19  33
  0   0   0   0   0   0   0   0   0   0   0   1   4  10  20  36
  0   0   0   0   0   0   0   0   0   0   0   1   4   9  19  33
  0   0   0   0   0   0   0   0   0   0   0   1   3   7  15  26
aurora
 86  86  86  86  86  86  86  86  86  86  86  86  86  86  86  86
 84  84  84  84  84  84  84  84  84  84  84  84  84  84  84  84
 82  82  82  82  82  82  82  82  82  82  82  82  82  82  82  82
 80  80  80  80  80  80  80  80  80  80  80  80  80  80  80  80
 78  78  78  78  78  78  78  78  78  78  78  78  78  78  78  78
 76  76  76  76  76  76  76  76  76  76  76  76  76  76  76  76
 74  74  74  74  74  74  74  74  74  74  74  74  74  74  74  74
 72  72  72  72  72  72  72  72  72  72  72  72  72  72  72  72

hour 01:00 sun -48.1 moon -7 lit 55
low
100 100 100 100  99  77  55  33  11   0   0   0   0   0   0   0
100 100 100 100 100  86  64  42  20   0   0   0   0   0   0   0
100 100 100 100 100  95  73  51  29   7   0   0   0   0   0   0
100 100 100 100 100 100  81  59  37  15   0   0   0   0   0   0
100 100 100 100 100 100  90  68  46  24   2   0   0   0   0   0
100 100 100 100 100 100  99  77  55  33  11   0   0   0   0   0
100 100 100 100 100 100 100  86  64  42  20   0   0   0   0   0
100 100 100 100 100 100 100  95  73  51  29   7   0   0   0   0
middle
  0   0   0   0   0   0   0   0   0   0   0   0   0   0   0   0
  0   0   0   0   0   0   0   0   0   0   0   0   0   0   0   1
  0   0   0   0   0   0   0   0   0   0   0   0   0   0   1   2
  0   0   0   0   0   0   0   0   0   0   0   0   0   0   1   3
  0   0   0   0   0   0   0   0   0   0   0   0   0   1   2   5
  0   0   0   0   0   0   0   0   0   0   0   0   0   1   2   6
  0   0   0   0   0   0   0   0   0   0   0   0   0   1   2   6
  0   0   0   0   0   0   0   0   0   0   0   0   0   1   2   6
aurora
 68  68  68  68  68  68  68  68  68  68  68  68  68  68  68  68
 66  66  66  66  66  66  66  66  66  66  66  66  66  66  66  66
 64  64  64  64  64  64  64  64  64  64  64  64  64  64  64  64
 62  62  62  62  62  62  62  62  62  62  62  62  62  62  62  62
 60  60  60  60  60  60  60  60  60  60  60  60  60  60  60  60
 58  58  58  58  58  58  58  58  58  58  58  58  58  58  58  58
 56  56  56  56  56  56  56  56  56  56  56  56  56  56  56  56
 54  54  54  54  54  54  54  54  54  54  54  54  54  54  54  54

end
