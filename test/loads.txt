212 172 761 171 693 072 312 091 802 363 081 793 351 372 063 123 413 582 832 473 602 362 253 512
811 862 702 043 963 293 301 891 682 952 483 063 823 832 072 981 862 562 083 952 901 283 213 403
191 702 341 922 411 243 243 473 572 102 652 341 481 961 302 203 273 863 382 383 063 953 603 421
041 142 263 421 803 371 981 632 133 632 162 871 562 021 522 632 163 582 831 011 293 342 982 592
141 971 981 502 161 251 961 981 912 543 812 411 403 012 101 361 171 323 162 843 472 133 501 043
952 652 192 971 433 873 541 832 392 141 713 951 641 522 941 513 911 301 612 813 103 042 791 182
183 291 252 183 421 283 053 831 463 203 341 763 482 871 651 471 601 523 292 463 623 132 023 583
731 573 733 653 943 301 851 832 493 523 711 983 621 461 902 652 823 081 412 123 171 692 252 271
163 861 491 681 382 901 932 322 281 493 471 852 611 961 411 103 421 853 463 582 012 752 862 971
691 802 981 782 422 981 581 692 512 343 063 262 213 052 682 272 722 802 813 961 513 701 823 163
491 831 541 183 573 801 482 532 861 743 532 933 062 632 313 273 242 821 272 461 133 411 362 711
093 033 073 872 413 211 632 761 392 783 632 452 911 101 072 641 623 201 623 803 641 173 401 803
202 161 302 243 372 542 391 922 683 802 863 382 143 912 211 032 093 182 851 501 802 263 703 841
451 402 042 242 141 633 832 582 971 273 893 043 232 682 162 211 482 642 542 891 811 592 912 472
561 901 082 941 952 562 753 821 243 321 263 901 843 132 183 191 282 052 431 971 673 581 712 631
863 712 983 961 571 343 081 483 583 982 863 863 942 423 723 243 063 902 692 011 062 742 752 712
522 201 451 942 482 642 571 763 611 231 301 422 163 201 603 382 503 183 612 422 033 161 743 872
171 263 323 463 842 833 571 053 403 741 382 432 292 363 903 981 642 742 732 571 523 273 203 583
232 972 511 241 183 023 133 383 462 092 931 343 543 861 152 212 202 193 142 343 051 122 531 541
851 523 461 982 963 641 481 081 231 643 043 482 722 151 853 893 903 473 291 923 372 541 262 613
242 903 022 812 063 642 693 701 703 091 923 853 452 391 851 103 563 543 062 652 573 381 053 181
872 102 363 263 311 593 373 752 362 681 972 291 691 011 763 841 281 402 633 603 361 253 313 821
603 361 083 383 981 362 102 181 703 301 472 623 283 583 782 823 691 742 243 423 913 591 492 562
971 292 391 983 382 323 763 313 123 093 692 293 891 361 433 653 232 252 841 841 702 913 572 901
521 192 933 383 613 363 823 943 011 963 783 341 283 362 692 713 293 071 732 851 193 062 323 833
682 392 912 071 921 471 981 961 683 462 571 871 643 523 982 152 681 911 981 152 581 512 182 583
022 531 923 162 862 543 503 132 682 911 242 122 841 312 703 841 813 592 821 753 092 623 082 231
123 813 471 052 591 092 022 801 313 203 392 432 852 611 921 943 672 071 163 952 161 873 983 793
722 843 682 491 902 751 871 753 262 012 043 042 052 401 151 123 463 531 283 952 462 871 361 903
391 691 923 451 472 291 563 582 513 483 461 413 713 342 531 183 821 401 303 063 011 093 591 903
371 493 892 321 601 871 592 103 283 121 322 102 212 231 451 912 393 211 303 193 343 482 303 432
592 963 612 372 211 162 842 562 592 673 051 422 923 292 291 141 591 472 161 852 123 513 273 093
353 582 852 122 043 301 453 632 032 901 121 582 291 143 893 982 782 282 361 431 291 022 521 513
391 733 523 032 781 052 851 713 543 512 561 413 501 532 492 761 423 401 693 342 973 493 251 512
583 932 722 303 313 103 873 753 272 063 871 951 592 382 172 321 702 951 972 033 073 281 671 541
251 282 383 672 892 283 843 343 202 162 823 793 751 013 193 622 622 783 033 792 451 941 081 181
752 512 072 672 811 682 973 251 523 391 721 161 722 852 602 792 462 421 722 271 813 592 853 953
972 763 321 833 302 902 602 593 961 432 693 202 531 152 341 602 161 183 251 692 892 391 281 212
981 622 953 202 231 791 123 721 522 512 703 733 393 041 481 191 651 783 741 653 562 653 391 231
033 673 711 281 062 621 562 903 723 853 051 312 202 292 073 071 961 783 811 863 982 382 752 191
951 151 313 911 861 142 903 682 603 902 972 342 793 043 272 422 863 683 673 341 122 152 482 213
271 793 953 523 081 412 403 483 061 153 971 973 501 203 101 892 323 231 182 962 922 931 941 063
472 611 303 692 581 231 051 751 341 861 702 493 431 602 781 232 143 961 851 392 911 753 962 861
622 202 693 133 473 643 151 892 083 152 412 212 602 923 671 802 063 133 071 402 011 042 413 752
253 353 393 342 853 403 743 321 212 631 283 152 321 732 141 483 751 191 182 871 922 681 301 433
942 452 401 071 312 741 311 033 202 081 723 031 101 513 841 603 452 862 893 741 273 623 381 802
232 602 973 101 863 682 901 343 643 041 893 821 132 203 641 211 962 233 713 631 253 793 563 372
652 932 911 951 063 702 132 581 502 983 523 263 473 373 603 412 403 153 821 411 752 793 173 101
041 491 873 502 531 501 781 621 312 022 073 981 061 482 303 692 862 753 012 622 283 893 242 742
763 641 583 832 012 622 942 022 131 161 211 783 701 403 732 971 592 641 373 562 641 202 561 953
293 181 732 983 232 293 692 503 102 321 673 942 952 513 901 871 101 022 372 892 482 162 313 523
903 602 503 972 903 563 073 162 101 862 263 022 863 273 493 063 961 522 683 283 162 673 041 462
141 192 271 301 191 011 461 511 631 871 563 922 813 093 412 103 043 492 613 343 283 053 712 241
541 523 301 753 263 563 712 082 851 393 362 402 822 713 411 162 213 783 321 453 593 421 342 981
501 343 312 591 102 593 653 463 453 161 972 401 981 233 742 601 623 932 671 623 733 481 491 482
722 582 341 483 472 422 451 463 793 261 132 083 402 151 051 953 633 102 071 243 932 421 072 812
461 352 973 383 153 621 871 691 402 041 242 641 402 243 321 681 982 062 141 931 263 901 603 082
921 691 231 973 853 433 942 343 423 453 483 393 011 423 531 032 491 461 023 762 562 932 492 923
522 012 171 741 451 972 692 971 692 193 252 963 612 063 311 761 233 152 871 673 203 391 143 092
431 421 123 641 131 961 682 212 391 231 923 413 512 841 972 891 283 163 651 782 521 053 723 752
271 873 431 932 193 363 342 061 043 432 072 633 123 061 082 753 603 962 381 803 351 273 271 243
613 193 672 303 632 321 383 542 981 341 901 951 822 812 281 253 573 362 162 041 952 012 643 243
352 301 023 753 043 841 301 652 702 143 631 863 401 273 251 933 821 623 531 211 042 501 012 692
262 572 471 402 302 091 971 323 691 941 321 591 181 353 873 163 521 912 273 172 311 452 592 811
653 753 172 032 621 483 023 403 143 911 873 372 022 582 613 623 832 713 583 203 391 531 893 682
231 383 023 101 841 593 212 653 081 703 542 642 743 103 161 313 032 132 342 793 891 761 012 971
461 962 731 702 472 513 133 761 603 262 581 183 203 383 742 721 763 952 532 373 743 962 471 152
481 851 292 361 691 211 273 632 962 041 162 463 021 282 611 592 042 052 832 422 853 101 262 571
402 083 902 871 982 193 902 171 502 782 301 792 681 673 841 061 531 751 953 133 521 511 483 173
782 653 871 201 423 231 371 173 862 963 862 471 361 422 322 702 322 972 213 963 191 011 282 032
543 533 261 512 753 103 022 931 122 802 943 422 092 203 501 411 472 311 403 323 233 971 033 522
192 362 822 243 143 132 611 673 043 792 232 833 831 633 571 031 513 032 562 793 972 033 423 161
511 393 632 451 033 491 102 262 711 951 131 361 693 511 873 543 592 012 491 872 072 673 891 281
641 533 122 643 212 343 272 022 821 602 873 061 462 182 602 902 453 023 032 122 681 182 812 522
653 473 181 011 952 821 261 153 493 592 692 752 961 272 463 702 872 722 271 351 851 692 433 072
142 671 642 822 233 611 522 873 271 033 653 472 061 303 562 342 572 413 502 313 402 512 743 451
701 672 073 322 232 242 393 072 792 562 132 051 683 751 312 792 573 173 483 122 122 163 831 083
911 151 983 563 612 743 672 983 273 761 543 243 011 092 501 673 063 961 601 233 762 243 293 293
391 373 752 681 633 643 082 181 641 873 852 193 562 563 872 681 072 311 513 271 322 123 473 521
043 783 741 042 231 241 422 943 272 153 531 822 922 622 541 232 301 072 383 193 231 061 272 073
853 423 981 312 733 513 422 641 092 821 521 092 303 473 972 911 253 151 532 672 911 311 143 511
951 843 411 632 231 612 232 483 972 193 572 633 523 453 303 642 121 573 501 722 781 493 241 532
531 632 283 161 622 582 923 181 372 652 803 841 682 293 412 172 071 911 563 593 432 233 601 323
521 361 853 593 632 611 722 512 862 412 722 082 632 752 801 311 451 922 593 022 852 862 842 101
843 432 831 412 682 471 633 371 853 811 151 711 071 171 022 272 741 943 193 893 501 891 061 253
681 972 532 712 403 143 361 613 911 163 782 801 793 523 132 802 971 252 743 753 611 381 352 811
033 533 381 813 202 452 651 071 261 202 532 392 932 961 203 311 423 651 921 822 171 492 733 033
341 643 352 632 892 031 822 181 693 671 302 383 363 893 753 163 482 522 831 131 463 373 402 562
631 431 253 843 972 453 541 763 503 313 232 282 641 651 511 632 983 171 122 163 932 781 202 071
761 302 372 282 892 021 042 123 062 822 292 833 473 381 033 652 603 611 722 421 792 593 891 821
611 493 753 702 721 691 483 633 601 752 741 082 291 571 901 072 761 621 342 301 363 472 413 722
543 851 432 783 831 571 162 401 842 561 072 232 263 612 171 962 211 892 981 303 463 972 953 582
901 632 543 313 493 042 721 983 303 982 413 933 293 653 373 201 091 652 321 601 061 593 922 813
573 071 681 691 582 362 651 063 623 251 272 502 593 161 021 492 011 232 322 362 243 271 923 103
263 481 013 893 643 782 713 512 301 131 693 233 373 923 162 503 791 341 871 512 843 283 051 283
293 081 013 571 891 793 042 712 121 903 633 322 153 713 983 282 141 913 582 942 482 873 243 413
403 622 953 413 461 363 912 241 432 142 121 752 613 971 632 943 921 601 071 582 523 373 392 572
422 181 873 981 171 783 213 583 633 171 192 482 053 632 283 712 463 891 161 461 182 163 793 261
463 692 033 212 631 732 691 401 761 923 382 413 063 271 403 491 982 402 123 963 742 061 402 351
321 011 452 971 682 381 812 861 803 982 693 322 213 141 572 823 432 182 381 423 202 523 343 062
701 863 752 422 851 633 512 312 841 953 063 101 922 132 181 622 913 471 521 213 621 341 031 931
733 641 593 613 932 062 321 842 311 321 382 891 981 701 261 781 302 283 263 342 981 431 802 481
262 843 081 052 032 173 673 832 133 243 401 601 852 932 822 063 691 042 392 872 081 153 463 322
943 851 563 672 311 873 701 162 433 753 683 101 762 941 261 032 292 911 062 293 253 312 732 903
931 581 361 541 082 682 612 522 471 732 712 181 492 491 523 933 161 483 323 912 072 093 303 511
231 903 981 673 081 833 152 203 962 502 562 792 261 852 901 622 363 971 381 922 701 061 861 233
651 162 011 593 063 462 823 283 203 061 371 061 843 723 961 451 181 703 653 012 403 571 471 243
193 162 812 583 272 982 472 393 831 043 072 232 841 123 121 621 642 281 653 031 401 302 903 023
903 763 252 373 841 841 481 401 591 872 093 452 342 411 692 262 632 813 862 393 203 272 512 352
042 743 513 042 233 561 383 233 131 391 651 073 931 903 101 512 933 562 242 451 313 622 453 851
801 653 581 482 683 521 813 923 342 643 952 791 782 012 981 191 572 422 123 753 351 011 793 812
021 403 971 931 283 623 292 051 791 071 641 081 233 481 941 012 241 813 521 353 753 013 481 083
543 202 822 982 862 752 191 351 093 533 691 063 943 953 192 252 723 263 731 821 213 901 372 062
632 191 391 263 792 232 163 591 873 801 452 031 652 972 181 351 643 302 143 262 812 172 233 081
392 913 693 652 743 531 843 172 623 012 061 921 813 681 862 961 641 953 803 493 421 702 191 171
793 633 061 042 023 393 231 063 063 592 252 853 052 211 073 132 982 912 861 731 803 461 593 603
421 022 063 181 823 711 801 303 083 933 612 591 391 323 411 323 172 531 232 153 821 802 083 972
312 583 941 942 782 861 011 463 652 913 283 782 382 653 421 192 173 541 561 283 873 812 512 193
371 751 201 652 832 213 301 563 431 363 291 723 943 523 583 941 322 021 061 571 631 853 213 452
082 273 073 611 091 032 371 032 381 392 833 212 283 791 871 072 952 623 192 523 161 871 922 491
791 921 761 313 683 041 033 643 501 961 781 283 401 611 791 172 201 871 252 823 752 471 481 231
611 412 323 512 153 812 961 812 972 672 691 653 011 761 163 851 083 073 822 461 832 572 603 891
263 241 722 811 971 403 812 722 452 541 833 981 922 131 283 973 813 831 693 202 053 292 303 622
933 372 483 982 323 132 261 013 093 072 072 493 671 143 691 381 141 152 232 523 193 341 102 961
512 753 453 803 121 091 362 212 891 931 322 351 452 502 312 262 352 372 602 572 072 972 403 731
422 341 843 601 971 493 412 083 033 732 542 982 422 673 392 971 601 351 102 303 251 841 363 122
021 081 251 263 093 583 031 791 243 062 983 322 143 433 811 431 381 752 973 151 742 092 701 821
611 043 511 493 233 922 062 092 642 072 601 451 123 563 843 592 232 311 203 012 811 583 293 612
102 563 251 932 533 812 733 722 021 781 063 573 631 101 732 461 811 521 642 483 362 093 352 562
761 262 593 602 151 351 842 822 591 293 573 781 153 061 742 413 371 093 931 073 531 103 493 122
762 082 171 233 472 413 421 822 462 322 283 531 243 193 313 401 693 013 022 641 271 933 482 741
821 281 903 483 202 783 232 233 273 321 082 362 421 011 471 143 591 341 252 591 131 671 902 692
573 903 413 062 561 433 141 602 061 872 031 251 451 641 702 011 302 971 131 652 131 123 453 562
653 312 343 083 532 942 352 892 612 373 931 572 092 282 143 922 562 922 392 953 983 042 853 022
701 693 133 652 762 171 831 162 322 953 951 821 481 191 962 051 161 522 353 932 273 101 482 141
733 061 572 783 362 613 691 152 562 733 321 103 272 491 381 431 943 653 851 873 351 851 822 401
062 082 973 843 693 542 101 513 501 651 261 451 392 642 673 741 792 863 933 561 273 581 312 071
511 851 151 351 433 601 492 173 641 052 583 432 623 513 742 532 651 752 821 253 011 323 802 292
791 061 613 921 842 253 171 801 853 711 093 812 063 823 943 201 931 213 503 413 231 031 631 082
701 742 853 572 352 791 351 152 022 832 621 903 952 482 483 633 352 453 641 913 722 823 912 752
183 393 252 893 821 391 803 632 653 051 232 871 811 911 971 181 202 432 792 972 941 591 762 651
422 021 261 361 453 822 162 301 361 052 611 921 371 822 471 601 121 352 162 202 953 382 722 402
703 391 892 272 811 123 051 823 031 323 383 393 943 961 922 923 262 823 181 833 271 712 071 723
862 101 392 962 092 712 261 901 401 233 743 283 342 602 183 641 411 712 323 062 901 823 473 621
573 343 292 732 133 622 011 292 363 152 962 361 052 672 153 201 022 563 071 741 622 352 173 653
301 403 361 831 143 103 022 203 031 381 732 322 083 561 501 761 741 541 083 682 911 243 502 363
171 201 271 293 253 312 411 211 931 423 022 061 121 092 792 781 893 392 862 043 791 621 212 373
012 082 931 382 351 673 262 542 351 523 922 283 431 733 493 751 541 083 692 521 911 911 232 032
693 472 083 573 961 512 741 643 762 232 932 282 023 193 931 752 623 531 411 093 733 593 511 493
813 652 523 402 603 831 183 742 192 672 603 851 132 342 652 792 142 471 211 861 521 681 363 281
701 591 233 071 741 943 942 042 172 702 792 051 211 462 543 841 633 171 283 851 411 752 361 491
522 962 343 572 473 391 461 083 152 533 101 893 563 593 402 473 691 841 832 063 352 462 183 323
741 681 522 032 732 812 623 983 512 131 121 382 922 641 722 782 792 103 853 252 602 102 393 062
863 021 393 652 751 011 911 091 062 933 831 793 761 041 432 543 951 481 623 623 361 561 613 732
122 943 593 383 612 342 872 831 281 343 193 431 951 292 713 921 372 251 033 233 923 703 571 312
411 583 252 792 172 581 613 433 641 392 651 072 153 383 191 062 092 252 503 703 893 061 681 562
122 632 763 872 213 031 072 233 702 753 943 233 732 531 291 163 133 961 612 572 863 171 861 063
072 503 972 463 723 911 512 301 543 352 381 192 693 431 491 013 053 213 753 413 343 641 241 291
792 052 053 352 072 811 202 153 431 483 562 272 861 462 811 353 101 973 763 362 571 081 271 931
063 803 351 933 261 273 472 891 022 481 851 871 391 533 951 523 422 542 073 842 951 541 093 341
152 913 031 561 393 212 393 051 501 171 841 471 931 822 523 792 911 961 511 762 303 621 503 592
302 732 071 602 842 463 402 303 311 053 343 671 511 903 582 022 212 621 362 452 283 411 092 183
493 822 321 482 103 281 581 902 823 081 692 063 191 253 641 302 031 823 013 431 412 711 903 601
283 142 292 621 453 672 843 741 052 262 672 803 392 301 762 852 053 652 603 701 952 061 682 132
191 893 042 141 101 483 083 082 231 462 691 922 211 933 081 373 981 733 871 252 731 971 093 512
252 321 151 122 211 791 711 713 562 591 582 701 291 243 533 351 953 211 582 792 173 602 382 051
602 762 733 641 201 752 143 291 833 802 712 542 533 833 713 942 281 153 141 023 903 621 132 722
262 402 141 971 422 212 022 583 211 743 392 381 162 683 722 941 341 542 101 513 373 693 392 622
451 063 573 251 971 482 892 621 301 522 513 091 481 381 583 631 411 143 583 241 351 561 301 743
381 671 781 022 793 803 731 102 201 842 131 821 532 723 723 522 932 942 721 292 651 922 802 843
282 182 023 601 081 782 521 092 911 121 041 933 152 572 832 833 632 312 263 353 501 252 971 023
851 241 132 862 312 782 302 563 252 723 171 202 291 833 103 733 652 132 012 493 422 752 482 362
182 492 502 213 533 383 523 051 943 603 932 593 901 641 123 411 403 791 393 052 581 592 021 933
301 091 563 231 531 062 861 521 743 693 133 593 692 412 073 151 252 293 252 133 923 752 242 061
972 512 631 071 573 313 082 632 631 202 611 091 762 381 571 522 313 483 061 842 352 381 353 781
561 362 763 421 503 192 602 981 073 373 942 543 381 813 183 101 242 011 322 021 391 053 031 921
132 233 501 542 032 013 012 313 101 671 093 041 491 501 852 283 613 483 171 103 013 021 643 893
343 181 943 472 942 631 513 293 271 903 062 582 941 091 233 731 141 322 251 823 162 302 383 873
341 543 073 263 423 472 202 462 962 623 861 313 783 533 612 192 033 682 641 361 842 492 871 591
502 812 541 043 691 912 402 433 162 852 471 851 693 571 153 793 812 231 781 121 801 913 793 652
