table Results { hits: [Hit]; language: string; }
table Hit { title: string; language: string; rank: ubyte; }
file_identifier "RSLT";
root_type Results;
