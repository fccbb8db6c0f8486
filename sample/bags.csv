tag,booking,passenger,destination
LH482001,WSGQXJ,Hiro Walsh,JFK
LH482002,WSGQXJ,Hiro Walsh,JFK
LH482003,BAS9SH,Yusuf Haddad,TOS
LH482004,XWXT69,Yusuf Lopez,SIN
LH482005,9L4YWN,Ben Fischer,DEL
LH482006,4AW6PB,Greta Okafor,HND
LH482007,4AW6PB,Greta Okafor,HND
LH482008,4AW6PB,Greta Okafor,HND
LH482009,4AW6PB,Greta Okafor,HND
LH482010,XKHKQF,Uma Lopez,TOS
LH482011,J89TH8,Chloé Rossi,SIN
LH482012,MANRSG,Greta Chen,LHR
LH482013,C4EUNK,Noor Jensen,SYD
LH482014,US2XY6,Ben Chen,HND
LH482015,US2XY6,Ben Chen,HND
LH482016,ZRKVE4,Sigrid Patel,LHR
LH482017,ZRKVE4,Sigrid Patel,LHR
LH482018,Z3ESS4,Priya Tan,JFK
LH482019,CBW8NQ,Wen Fischer,JFK
LH482020,WXRA3Z,Yusuf Eriksen,LHR
LH482021,WXRA3Z,Yusuf Eriksen,LHR
LH482022,WXRA3Z,Yusuf Eriksen,LHR
LH482023,WXRA3Z,Yusuf Eriksen,LHR
LH482024,CSZR35,Tomás Rossi,SYD
LH482025,HWQ5C7,Tomás Sato,SIN
LH482026,VWCEJZ,Amara Fischer,SIN
LH482027,ABJXYX,Liam Müller,SIN
LH482028,ABJXYX,Liam Müller,SIN
LH482029,ABJXYX,Liam Müller,SIN
LH482030,ABJXYX,Liam Müller,SIN
LH482031,KQ29TK,Wen Kaya,JFK
LH482032,KQ29TK,Wen Kaya,JFK
LH482033,KQ29TK,Wen Kaya,JFK
LH482034,AQ48QJ,Tomás Nair,HNL
LH482035,CCZJMV,Ben Okafor,LHR
LH482036,CCZJMV,Ben Okafor,LHR
LH482037,6YH6RA,Femi Nair,JFK
LH482038,6YH6RA,Femi Nair,JFK
LH482039,6YH6RA,Femi Nair,JFK
LH482040,XNZPND,Priya Lopez,DEL
LH482041,LLN8GA,Chloé Chen,SIN
LH482042,LLN8GA,Chloé Chen,SIN
LH482043,MN9UMP,Greta Nair,SYD
LH482044,JBXWE9,Sigrid Eriksen,OSL
LH482045,JBXWE9,Sigrid Eriksen,OSL
LH482046,JBXWE9,Sigrid Eriksen,OSL
LH482047,JBXWE9,Sigrid Eriksen,OSL
LH482048,L23PA2,Rafa Eriksen,HND
LH482049,L23PA2,Rafa Eriksen,HND
LH482050,L23PA2,Rafa Eriksen,HND
LH482051,L23PA2,Rafa Eriksen,HND
LH482052,TZBZQ2,Amara Ito,SIN
LH482053,TZBZQ2,Amara Ito,SIN
LH482054,TZBZQ2,Amara Ito,SIN
LH482055,B7ERLK,Greta Sato,SYD
LH482056,B7ERLK,Greta Sato,SYD
LH482057,WKTNFF,Wen Patel,HNL
LH482058,WKTNFF,Wen Patel,HNL
LH482059,WKTNFF,Wen Patel,HNL
LH482060,WKTNFF,Wen Patel,HNL
LH482061,6RH79Q,Kavya Sato,SFO
LH482062,6RH79Q,Kavya Sato,SFO
LH482063,6RH79Q,Kavya Sato,SFO
LH482064,6RH79Q,Kavya Sato,SFO
LH482065,GCLCHJ,Elif Nair,HNL
LH482066,ZPPSNL,Ben Jensen,JFK
LH482067,ZPPSNL,Ben Jensen,JFK
LH482068,ZPPSNL,Ben Jensen,JFK
LH482069,J8ESW5,Hiro Chen,HNL
LH482070,JHNQ85,Chloé Fischer,JFK
LH482071,BY6RUA,Inés Haddad,HND
LH482072,BY6RUA,Inés Haddad,HND
LH482073,BY6RUA,Inés Haddad,HND
LH482074,BY6RUA,Inés Haddad,HND
LH482075,59HDES,Mei Nair,ORD
LH482076,59HDES,Mei Nair,ORD
LH482077,59HDES,Mei Nair,ORD
LH482078,C2AEUB,Oskar Müller,SIN
LH482079,WSP2DK,Uma Ito,HNL
LH482080,WSP2DK,Uma Ito,HNL
LH482081,J3AT9J,Noor Okafor,DEL
LH482082,RHH8YK,Dev Rossi,JFK
LH482083,RXPJX7,Kavya Haddad,SYD
LH482084,RXPJX7,Kavya Haddad,SYD
LH482085,RXPJX7,Kavya Haddad,SYD
LH482086,BLPXG3,Yusuf Jensen,LHR
LH482087,G9K4HH,Sigrid García,SIN
LH482088,8RFHPX,Kavya Rossi,SFO
LH482089,8RFHPX,Kavya Rossi,SFO
LH482090,BAVPYF,Dev García,TOS
LH482091,BAVPYF,Dev García,TOS
LH482092,Z97LF7,Greta Tan,TOS
LH482093,KZ49QD,Elif Müller,JFK
LH482094,KZ49QD,Elif Müller,JFK
LH482095,CP6T2N,Ben Adeyemi,SIN
LH482096,CP6T2N,Ben Adeyemi,SIN
LH482097,CYGTQL,Greta Walsh,TOS
LH482098,WHWNNQ,Greta Patel,JFK
LH482099,WHWNNQ,Greta Patel,JFK
LH482100,GCVML8,Chloé Dubois,JFK
LH482101,GCVML8,Chloé Dubois,JFK
LH482102,ZY7KZV,Chloé Nair,JFK
LH482103,4DYQ23,Femi Sato,OSL
LH482104,4DYQ23,Femi Sato,OSL
LH482105,4DYQ23,Femi Sato,OSL
LH482106,ERA7KY,Chloé Sato,SFO
LH482107,LLM3CG,Zoë Ito,SFO
LH482108,PWRTFP,Zoë Chen,ORD
LH482109,JCDRYQ,Hiro Lopez,SYD
LH482110,PVXZ5X,Priya Walsh,ORD
LH482111,PVXZ5X,Priya Walsh,ORD
LH482112,KUMZGH,Noor Eriksen,SYD
LH482113,E6ULN9,Inés Jensen,LHR
LH482114,E6ULN9,Inés Jensen,LHR
LH482115,E6ULN9,Inés Jensen,LHR
LH482116,E6ULN9,Inés Jensen,LHR
LH482117,H3W9DR,Jonas Rossi,SYD
LH482118,H3W9DR,Jonas Rossi,SYD
LH482119,H3W9DR,Jonas Rossi,SYD
LH482120,7BKDG9,Tomás Tan,HNL
LH482121,M5QJ28,Tomás Adeyemi,ORD
LH482122,M5QJ28,Tomás Adeyemi,ORD
LH482123,GMEGJV,Liam Fischer,HNL
LH482124,4PMVCB,Liam Okafor,TOS
LH482125,4PMVCB,Liam Okafor,TOS
LH482126,4PMVCB,Liam Okafor,TOS
LH482127,4PMVCB,Liam Okafor,TOS
LH482128,RP3XET,Oskar Dubois,SFO
LH482129,RP3XET,Oskar Dubois,SFO
LH482130,YPKK8K,Uma García,DEL
LH482131,YPKK8K,Uma García,DEL
LH482132,P59MGZ,Amara Jensen,HNL
LH482133,PFDCUM,Wen Eriksen,SFO
LH482134,ATW7CV,Tomás Jensen,DEL
LH482135,ATW7CV,Tomás Jensen,DEL
LH482136,ATW7CV,Tomás Jensen,DEL
LH482137,ATW7CV,Tomás Jensen,DEL
LH482138,FMFFCN,Chloé Haddad,HNL
LH482139,FMFFCN,Chloé Haddad,HNL
LH482140,E89RB7,Inés Dubois,HND
LH482141,6V4F3H,Jonas Chen,HND
LH482142,4FGNSN,Femi Adeyemi,ORD
LH482143,HZ6BT2,Kavya Patel,JFK
LH482144,HZ6BT2,Kavya Patel,JFK
LH482145,DVTWKP,Inés Nair,SYD
LH482146,DVTWKP,Inés Nair,SYD
LH482147,NMSFA9,Kavya García,TOS
LH482148,QV443N,Noor Dubois,JFK
LH482149,MM3SXB,Liam Adeyemi,SFO
LH482150,7LZC26,Tomás Berg,SFO
LH482151,59Z4G9,Elif Chen,TOS
LH482152,59Z4G9,Elif Chen,TOS
LH482153,87F37C,Femi Okafor,DEL
LH482154,87F37C,Femi Okafor,DEL
LH482155,F6J4ES,Sigrid Berg,TOS
LH482156,UVHMGN,Elif Dubois,SYD
LH482157,UVHMGN,Elif Dubois,SYD
LH482158,6F3DSW,Mei Jensen,DEL
LH482159,6F3DSW,Mei Jensen,DEL
LH482160,6F3DSW,Mei Jensen,DEL
LH482161,TU6D9W,Kavya Dubois,HND
LH482162,TU6D9W,Kavya Dubois,HND
LH482163,J9UM2Q,Chloé Ito,SFO
LH482164,KSK857,Uma Chen,DEL
LH482165,ZHKWPM,Femi Müller,JFK
LH482166,RVBBUK,Liam Walsh,LHR
LH482167,RVBBUK,Liam Walsh,LHR
LH482168,TPKEM4,Yusuf Fischer,SFO
LH482169,A3YQCE,Greta Jensen,SYD
LH482170,A3YQCE,Greta Jensen,SYD
LH482171,38B46V,Dev Nair,TOS
LH482172,38B46V,Dev Nair,TOS
LH482173,38B46V,Dev Nair,TOS
LH482174,38B46V,Dev Nair,TOS
LH482175,ZH6BTN,Jonas Haddad,SYD
LH482176,B2AT8E,Rafa Tan,HNL
LH482177,B2AT8E,Rafa Tan,HNL
LH482178,B2AT8E,Rafa Tan,HNL
LH482179,B2AT8E,Rafa Tan,HNL
LH482180,VSW4FK,Rafa Jensen,SIN
LH482181,9ZRTNP,Tomás García,TOS
LH482182,ZQHDHB,Dev Walsh,DEL
LH482183,ZQHDHB,Dev Walsh,DEL
LH482184,YJTP3S,Uma Sato,SYD
LH482185,YJTP3S,Uma Sato,SYD
LH482186,W8G6AJ,Yusuf Dubois,SYD
LH482187,8ZL6LH,Wen Berg,IST
LH482188,8ZL6LH,Wen Berg,IST
LH482189,8ZL6LH,Wen Berg,IST
LH482190,RSAA8H,Hiro Patel,SIN
LH482191,NUUFBD,Sigrid Chen,SFO
LH482192,NUUFBD,Sigrid Chen,SFO
LH482193,9YAEWB,Femi Ito,JFK
LH482194,CUM446,Wen Walsh,JFK
LH482195,CUM446,Wen Walsh,JFK
LH482196,DGDB53,Kavya Walsh,JFK
LH482197,DGDB53,Kavya Walsh,JFK
LH482198,RE3WKL,Greta Dubois,SYD
LH482199,M7B272,Sigrid Dubois,LHR
LH482200,M7B272,Sigrid Dubois,LHR
