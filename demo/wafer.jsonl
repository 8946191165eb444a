{"call":"open","wafer":"lot7-03"}
{"call":"measure","spot":"east","x_mm":40,"y_mm":0,"sample":{"wavelengths_nm":[633],"reflectance":[0.271],"noise":0.001,"layers":[{"name":"oxide","material":{"n":[1.46]},"min_nm":0,"max_nm":350}],"substrate":{"n":[3.88],"k":[0.02]}}}
{"call":"measure","spot":"center","x_mm":0,"y_mm":0,"sample":{"wavelengths_nm":[450,500,550,633,750],"reflectance":[0.2844,0.1226,0.1277,0.2585,0.3313],"noise":0.001,"layers":[{"name":"oxide","material":{"n":[1.46]},"min_nm":0,"max_nm":350}],"substrate":{"n":[4.67,4.29,4.08,3.88,3.73],"k":[0.14,0.07,0.04,0.02,0.01]}}}
{"call":"measure","spot":"north","x_mm":0,"y_mm":40,"sample":{"wavelengths_nm":[450,500,550,633,750],"reflectance":[0.2585,0.1143,0.1428,0.2731,0.3332],"noise":0.001,"layers":[{"name":"oxide","material":{"n":[1.46]},"min_nm":0,"max_nm":350}],"substrate":{"n":[4.67,4.29,4.08,3.88,3.73],"k":[0.14,0.07,0.04,0.02,0.01]}}}
{"call":"measure","spot":"west","x_mm":-40,"y_mm":0,"sample":{"wavelengths_nm":[633],"reflectance":[0.2785],"noise":0.001,"layers":[{"name":"oxide","material":{"n":[1.46]},"min_nm":0,"max_nm":350}],"substrate":{"n":[3.88],"k":[0.02]}}}
{"call":"measure","spot":"edge","x_mm":140,"y_mm":0,"sample":{"wavelengths_nm":[633],"reflectance":[0.31],"noise":0.001,"layers":[{"name":"oxide","material":{"n":[1.46]},"min_nm":0,"max_nm":350}],"substrate":{"n":[3.88],"k":[0.02]}}}
{"call":"measure","spot":"blob","x_mm":0,"y_mm":-40,"sample":{"wavelengths_nm":[450,500,550,633,750],"reflectance":[0.3738,0.2668,0.2805,0.3062,0.0768],"noise":0.001,"layers":[{"name":"oxide","material":{"n":[1.46]},"min_nm":0,"max_nm":350}],"substrate":{"n":[4.67,4.29,4.08,3.88,3.73],"k":[0.14,0.07,0.04,0.02,0.01]}}}
{"call":"measure","spot":"notch","x_mm":0,"y_mm":-145,"sample":{"wavelengths_nm":[633],"reflectance":[0.3052],"noise":0.001,"layers":[{"name":"oxide","material":{"n":[1.46]},"min_nm":0,"max_nm":350}],"substrate":{"n":[3.88],"k":[0.02]}}}
{"call":"cancel","spot":"notch"}
{"call":"close"}
