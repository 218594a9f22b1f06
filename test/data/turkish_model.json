{"wavelengths":[850,860,870,880,890,900,910,920,930,940,950,960,970,980,990,1000,1010,1020,1030,1040,1050],"window":11,"limits":{"distance":14.052869554329956,"residual":0.0000012784593109930342,"lowest_protein":9.7,"highest_protein":14.1,"repeat_gap":0.6079716333731852},"learned":["N1","N2","N3","N4","N5","N6","N7","S1","S2","S3","S4","S5","S6","S7","E1","E2","E3","E4","E5","E6","E7"],"corrections":{"north":0.3550306283099213,"kırıkkale":-0.30943971529025555,"i̇zmir":0.4435253152519447},"regression":{"mean_spectrum":[-1.8202091536977452,-1.6091642027718462,-1.4014640973030013,-1.1971088372912073,-0.996098422736465,-0.7984328536387759,-0.596132764019335,-0.40126223897793656,-0.20318032667011238,0.0048829289104715175,0.22575036108625665,0.45948875121002797,0.6932431586162787,0.8962756526474209,1.0324930649338928,1.0815042485077944,1.1063055460178417,1.08004559954957,1.0027244091029783,0.8743419746780677,0.6948982962748383],"mean_protein":12.033333333333335,"factors":[{"weights":[-0.3360268628690737,-0.1185146040341528,0.05073266480665896,0.17171494365336087,0.24443223250596044,0.26888453136445095,0.27779612191926145,0.2107360555427014,0.07286501687856972,-0.11750846803543892,-0.30717642151774444,-0.41270292950271087,-0.38439035476903555,-0.24588527072156197,-0.059178402524588704,0.11390255233276042,0.1578852733858948,0.16665311460398113,0.14020607598701862,0.07854415753500861,-0.018332640752049538],"loadings":[-0.21605514680320984,-0.055537833811701263,0.06642086363317075,0.1498209455313992,0.19466241188298974,0.20094526268793922,0.19570017980890783,0.1259529185473686,-0.007754216145248172,-0.18695214164997323,-0.36276945641205666,-0.46807216261533235,-0.4596214957470615,-0.3450867905678487,-0.16316526204460768,0.03411431011484809,0.12592091358057877,0.2018162699215471,0.2618003791377528,0.3058732412291968,0.3340348561958782],"slope":23.116511206281714,"score_variance":0.0015558864962034675},{"weights":[-0.22546116760775403,-0.11835136323901609,-0.02948261257800217,0.04114508437529954,0.09353172762089268,0.12767731715877031,0.15428175549224712,0.15933176324594447,0.15150659676496386,0.13050452431228982,0.10447521273471723,0.10405462517735523,0.14138083076228888,0.1864280284257057,0.19542105032802706,0.14994492736892126,0.060070174203263604,-0.06608162585853838,-0.22851047281648548,-0.42721636667057705,-0.6621993074208126],"loadings":[-0.17407325194403678,-0.08312501574132483,-0.008809888046171183,0.048872131141431845,0.08992104182148195,0.11433684399398096,0.13271661587356257,0.12630232235024605,0.10546301048821446,0.07966556579241939,0.06520155469437386,0.08483529127539889,0.13976268720489554,0.20428128147925653,0.2305856062303479,0.19266760928792437,0.10287802271863017,-0.031950661596115176,-0.2118184436563157,-0.43672532346196985,-0.7066713010130764],"slope":25.19547937877435,"score_variance":0.0007595995433003261},{"weights":[-0.3507934852800003,-0.24046846525679202,-0.14111989161441293,-0.052747764352834965,0.024647916527982115,0.09106715102797862,0.147211856906067,0.22547154401968816,0.31431105730204617,0.347046094725779,0.2680969485865774,0.13119849359812777,0.011046064251680808,-0.12187310540526212,-0.24004665229121425,-0.2916412992686823,-0.29222267889426035,-0.2329909620762484,-0.11394614881462596,0.06491176089060235,0.3035827670394313],"loadings":[-0.320522283947832,-0.2363090199549397,-0.15545129424256948,-0.07794910681068425,-0.0038024576592604773,0.06698865321165551,0.1552578917608572,0.25552405238527337,0.34598785633769286,0.3634067927612072,0.28136516200819234,0.13641875670112022,-0.009287078637250966,-0.15022472158073633,-0.24859247287058267,-0.277289190909448,-0.27114891428233945,-0.2116650921538815,-0.09883772452408639,0.06733318860705682,0.2868476472395392],"slope":48.18563318188871,"score_variance":0.000058183418476852206},{"weights":[-0.3280484322735945,-0.045075829512931105,0.15530913731700596,0.2731064682161156,0.3083161631845805,0.26093822222225593,-0.08719472647184719,-0.32567846076009066,-0.3432808678143502,-0.17730057299445462,-0.14378737613584153,-0.05657189181892656,0.22034988221034982,0.30724592449204957,0.0926108948498894,-0.15553352493032171,-0.2283759857160655,-0.23110804616362207,-0.16372970627263786,-0.026240966043279943,0.1813581745244909],"loadings":[-0.34457056819383913,-0.06304952287791252,0.13851114372972115,0.26011143162902167,0.30175134082009997,0.2634308713028484,-0.08219598960289837,-0.30009656589662315,-0.3414686609759223,-0.21202775990836056,-0.1597353803140423,-0.026879766342228308,0.2453208982066905,0.33313997483183916,0.08505853863545708,-0.15447825999603726,-0.21711545734385204,-0.21425007376697722,-0.14588210926511364,-0.012011563838437388,0.18736156251312058],"slope":236.72161822399232,"score_variance":0.000001092875205577792}]}}