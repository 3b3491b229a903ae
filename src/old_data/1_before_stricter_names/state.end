
3314265466 21372 21 3 10798
