ncols 120
nrows 90
xllcorner 412000
yllcorner 263000
cellsize 50
76.8 77.0 77.3 77.8 78.3 78.7 78.9 79.0 79.0 78.9 78.8 78.7 78.8 78.9 79.1 79.2 79.2 79.0 78.7 78.4 78.3 78.3 78.7 79.3 80.3 81.4 82.6 83.5 84.1 84.2 84.0 83.4 82.6 81.8 80.9 80.1 79.3 78.4 77.5 76.4 75.2 74.0 72.8 71.9 71.4 71.3 71.7 72.5 73.4 74.4 75.1 75.4 75.5 75.2 74.8 74.5 74.2 74.2 74.4 74.6 74.8 74.8 74.5 74.0 73.2 72.4 71.7 71.3 71.2 71.4 71.8 72.2 72.4 72.3 71.8 71.1 70.4 69.6 69.2 69.1 69.3 69.9 70.5 71.0 71.2 71.1 70.8 70.2 69.7 69.4 69.5 70.0 71.0 72.1 73.2 74.2 75.0 75.4 75.6 75.8 76.0 76.4 77.1 77.9 78.6 79.1 79.1 78.6 77.5 75.9 74.1 72.2 70.7 69.4 68.6 68.1 67.6 67.1 66.4 65.4
77.0 77.0 77.1 77.2 77.5 77.7 77.9 78.1 78.3 78.4 78.6 78.8 79.0 79.3 79.5 79.8 79.9 79.9 79.9 79.9 79.9 80.1 80.5 81.1 81.9 82.8 83.7 84.5 85.0 85.2 85.2 84.8 84.2 83.5 82.7 81.9 81.0 80.0 78.9 77.6 76.3 74.9 73.7 72.6 71.9 71.7 71.8 72.3 73.0 73.8 74.4 74.8 75.0 75.0 74.8 74.7 74.6 74.6 74.8 75.0 75.1 75.1 74.8 74.3 73.6 73.0 72.4 72.1 72.0 72.1 72.4 72.7 72.9 72.8 72.3 71.7 70.9 70.3 69.8 69.6 69.8 70.2 70.8 71.3 71.6 71.7 71.6 71.5 71.3 71.4 71.9 72.7 73.8 75.1 76.3 77.4 78.1 78.6 78.8 78.9 79.1 79.3 79.8 80.3 80.9 81.1 81.0 80.3 79.1 77.5 75.7 73.8 72.2 70.9 70.0 69.4 68.9 68.3 67.5 66.5
77.2 77.0 76.8 76.8 76.8 77.0 77.2 77.6 78.0 78.4 78.8 79.3 79.7 80.1 80.5 80.8 81.1 81.4 81.6 81.9 82.1 82.4 82.8 83.3 83.9 84.5 85.1 85.7 86.1 86.4 86.4 86.3 85.9 85.3 84.6 83.8 82.8 81.7 80.5 79.1 77.7 76.3 75.0 73.9 73.0 72.5 72.3 72.4 72.8 73.2 73.7 74.1 74.4 74.5 74.6 74.7 74.8 74.9 75.1 75.2 75.3 75.2 75.0 74.6 74.0 73.5 73.1 72.8 72.7 72.8 73.0 73.2 73.2 73.1 72.8 72.2 71.6 71.0 70.5 70.4 70.5 70.8 71.3 71.8 72.2 72.5 72.8 73.0 73.3 73.8 74.6 75.8 77.1 78.6 80.0 81.2 82.0 82.6 82.9 83.0 83.0 83.1 83.3 83.5 83.7 83.6 83.2 82.3 81.0 79.4 77.6 75.8 74.2 72.9 71.9 71.2 70.5 69.9 69.0 67.9
77.3 77.0 76.7 76.5 76.5 76.6 77.0 77.6 78.3 79.0 79.8 80.4 81.0 81.5 81.9 82.4 82.8 83.3 83.8 84.3 84.8 85.3 85.7 86.1 86.4 86.7 87.0 87.3 87.6 87.9 88.0 88.0 87.8 87.4 86.7 85.9 84.8 83.6 82.3 80.9 79.5 78.1 76.8 75.6 74.6 73.8 73.2 72.9 72.8 72.9 73.1 73.4 73.7 74.0 74.3 74.5 74.8 75.0 75.2 75.3 75.3 75.3 75.1 74.8 74.5 74.1 73.8 73.6 73.4 73.4 73.5 73.5 73.5 73.3 73.0 72.6 72.2 71.8 71.4 71.3 71.3 71.6 72.0 72.4 73.0 73.5 74.1 74.8 75.6 76.6 77.8 79.3 80.9 82.6 84.2 85.5 86.6 87.3 87.8 87.9 87.9 87.9 87.8 87.6 87.3 86.8 86.0 84.9 83.4 81.7 79.9 78.2 76.6 75.2 74.2 73.3 72.5 71.7 70.8 69.7
77.5 77.2 76.8 76.6 76.6 76.8 77.4 78.3 79.3 80.4 81.4 82.3 83.0 83.5 84.0 84.5 85.0 85.7 86.4 87.2 88.0 88.6 89.1 89.3 89.5 89.6 89.6 89.7 89.8 90.0 90.2 90.3 90.2 89.9 89.3 88.3 87.2 85.9 84.5 83.0 81.6 80.3 79.0 77.7 76.6 75.5 74.5 73.7 73.1 72.7 72.6 72.7 73.0 73.4 73.9 74.3 74.7 75.0 75.2 75.3 75.4 75.4 75.3 75.2 75.1 74.9 74.7 74.5 74.3 74.1 73.9 73.8 73.6 73.5 73.2 73.0 72.8 72.5 72.3 72.3 72.3 72.5 72.8 73.3 74.0 74.8 75.7 76.8 78.1 79.6 81.3 83.1 85.0 87.0 88.8 90.4 91.8 92.8 93.4 93.7 93.8 93.6 93.2 92.6 91.8 90.8 89.6 88.1 86.5 84.6 82.8 81.0 79.3 77.9 76.7 75.7 74.8 73.8 72.8 71.6
77.8 77.5 77.2 77.1 77.2 77.6 78.4 79.6 81.0 82.4 83.7 84.8 85.6 86.2 86.7 87.2 87.8 88.6 89.6 90.6 91.6 92.4 93.0 93.3 93.3 93.2 93.0 92.9 92.9 93.1 93.3 93.4 93.3 93.0 92.3 91.3 90.0 88.5 86.9 85.4 84.0 82.6 81.4 80.1 78.7 77.4 76.0 74.8 73.7 72.9 72.4 72.4 72.6 73.0 73.6 74.2 74.7 75.1 75.3 75.5 75.5 75.6 75.7 75.8 75.8 75.9 75.8 75.6 75.3 74.9 74.5 74.1 73.8 73.6 73.4 73.3 73.3 73.3 73.3 73.3 73.4 73.5 73.9 74.4 75.2 76.3 77.6 79.1 80.9 82.9 85.0 87.2 89.4 91.7 93.8 95.7 97.4 98.8 99.8 100.4 100.5 100.3 99.6 98.6 97.4 95.8 94.1 92.2 90.2 88.2 86.2 84.3 82.5 80.9 79.5 78.2 77.0 75.9 74.7 73.4
78.3 78.2 78.0 78.0 78.3 78.9 80.0 81.5 83.2 85.0 86.5 87.8 88.7 89.3 89.8 90.4 91.1 92.0 93.2 94.5 95.8 96.8 97.5 97.9 97.9 97.6 97.3 97.1 97.0 97.1 97.3 97.4 97.3 96.9 96.0 94.7 93.2 91.4 89.7 88.0 86.5 85.1 83.8 82.5 81.0 79.5 77.8 76.1 74.6 73.4 72.7 72.4 72.5 73.0 73.7 74.4 75.0 75.4 75.7 75.9 76.0 76.1 76.4 76.7 77.0 77.2 77.2 77.0 76.6 76.1 75.4 74.7 74.2 73.9 73.7 73.8 73.9 74.1 74.3 74.4 74.5 74.7 75.1 75.7 76.6 78.0 79.6 81.7 83.9 86.4 88.9 91.5 94.0 96.6 99.0 101.4 103.5 105.3 106.8 107.7 108.1 107.8 107.0 105.7 103.9 101.8 99.5 97.1 94.7 92.3 90.1 87.9 85.9 84.0 82.3 80.7 79.2 77.8 76.4 75.1
79.2 79.2 79.2 79.4 79.8 80.7 82.1 83.9 85.9 87.9 89.7 91.1 92.2 92.9 93.5 94.1 94.9 96.0 97.4 99.0 100.5 101.8 102.8 103.2 103.3 103.1 102.7 102.4 102.3 102.3 102.4 102.5 102.2 101.5 100.4 98.8 96.8 94.7 92.7 90.8 89.1 87.6 86.3 84.9 83.4 81.6 79.7 77.7 75.9 74.4 73.4 73.0 73.1 73.6 74.3 75.1 75.8 76.2 76.5 76.7 76.9 77.2 77.5 78.0 78.6 79.0 79.1 79.0 78.4 77.6 76.7 75.7 75.0 74.5 74.3 74.4 74.7 75.1 75.4 75.6 75.8 76.0 76.4 77.1 78.2 79.8 81.9 84.3 87.1 90.0 92.9 95.8 98.7 101.6 104.4 107.2 109.8 112.2 114.2 115.5 116.2 116.1 115.1 113.5 111.2 108.6 105.7 102.8 99.9 97.1 94.4 91.9 89.5 87.2 85.0 82.9 81.0 79.3 77.8 76.4
80.4 80.6 80.8 81.1 81.7 82.8 84.4 86.4 88.7 90.9 93.0 94.6 95.9 96.7 97.5 98.2 99.2 100.6 102.2 104.1 105.9 107.5 108.7 109.4 109.6 109.4 109.1 108.8 108.7 108.6 108.6 108.4 107.9 106.9 105.4 103.3 100.9 98.4 95.9 93.6 91.7 90.1 88.7 87.2 85.6 83.7 81.7 79.6 77.5 75.9 74.8 74.3 74.4 74.9 75.7 76.5 77.3 77.8 78.1 78.3 78.5 78.8 79.4 80.0 80.8 81.3 81.6 81.4 80.8 79.8 78.6 77.4 76.4 75.7 75.4 75.5 75.8 76.3 76.7 76.9 77.1 77.4 77.8 78.6 79.9 81.8 84.2 87.1 90.3 93.6 96.9 100.3 103.5 106.7 110.0 113.2 116.3 119.3 121.8 123.7 124.7 124.7 123.8 121.9 119.2 116.1 112.6 109.1 105.6 102.3 99.1 96.1 93.1 90.2 87.5 84.9 82.5 80.5 78.8 77.3
81.9 82.3 82.6 83.0 83.7 85.0 86.7 88.9 91.4 93.9 96.2 98.1 99.5 100.7 101.7 102.7 104.0 105.6 107.5 109.7 111.9 113.8 115.2 116.2 116.6 116.6 116.4 116.2 116.0 115.8 115.6 115.2 114.3 112.9 110.9 108.3 105.3 102.3 99.3 96.7 94.4 92.6 90.9 89.4 87.7 85.8 83.8 81.6 79.6 77.9 76.8 76.4 76.5 77.1 78.0 78.9 79.7 80.2 80.5 80.7 81.0 81.4 82.0 82.9 83.7 84.4 84.8 84.7 84.0 82.8 81.4 79.9 78.6 77.7 77.3 77.3 77.5 77.9 78.3 78.5 78.7 78.9 79.3 80.2 81.7 83.8 86.6 89.8 93.4 97.2 100.9 104.6 108.2 111.8 115.5 119.2 122.8 126.3 129.4 131.8 133.2 133.5 132.5 130.5 127.5 123.9 119.9 115.7 111.7 107.8 104.0 100.3 96.7 93.1 89.7 86.5 83.7 81.3 79.3 77.8
83.7 84.1 84.5 85.0 85.8 87.1 89.0 91.3 93.9 96.5 99.0 101.2 103.0 104.5 105.9 107.3 109.0 111.0 113.3 115.9 118.3 120.6 122.3 123.5 124.2 124.4 124.3 124.1 123.9 123.6 123.1 122.4 121.1 119.2 116.7 113.5 110.0 106.3 102.8 99.7 97.1 95.0 93.1 91.5 89.7 87.9 85.9 83.9 82.0 80.5 79.6 79.3 79.6 80.4 81.3 82.3 83.1 83.7 84.0 84.2 84.5 85.0 85.7 86.6 87.6 88.4 88.8 88.7 88.0 86.7 85.1 83.4 81.9 80.7 80.1 79.8 79.9 80.1 80.3 80.5 80.5 80.7 81.1 82.0 83.6 85.9 89.0 92.6 96.5 100.6 104.8 108.8 112.8 116.8 120.8 125.0 129.2 133.2 136.8 139.6 141.4 141.9 141.0 138.8 135.6 131.6 127.1 122.4 117.7 113.2 108.7 104.3 100.0 95.8 91.7 87.8 84.5 81.6 79.5 77.9
85.4 85.9 86.4 86.9 87.8 89.1 90.9 93.3 95.9 98.7 101.4 103.9 106.2 108.2 110.1 112.0 114.2 116.7 119.4 122.3 125.1 127.6 129.7 131.2 132.1 132.5 132.5 132.4 132.0 131.5 130.8 129.6 127.9 125.5 122.4 118.7 114.6 110.5 106.5 102.9 99.8 97.3 95.3 93.4 91.7 90.0 88.2 86.4 84.8 83.7 83.1 83.1 83.6 84.6 85.7 86.8 87.7 88.3 88.7 88.9 89.3 89.8 90.5 91.5 92.5 93.3 93.8 93.7 92.9 91.5 89.8 87.9 86.2 84.8 83.8 83.3 83.1 83.0 83.0 82.9 82.7 82.7 83.0 83.9 85.6 88.0 91.3 95.2 99.4 103.9 108.3 112.7 117.1 121.4 125.9 130.5 135.1 139.5 143.6 146.8 148.8 149.5 148.7 146.5 143.0 138.7 133.8 128.6 123.4 118.2 113.1 108.1 103.0 98.1 93.3 88.9 85.0 81.8 79.4 77.7
87.0 87.6 88.1 88.6 89.5 90.7 92.5 94.8 97.4 100.3 103.2 106.1 108.8 111.4 114.0 116.6 119.4 122.4 125.5 128.8 131.9 134.7 137.0 138.7 139.8 140.4 140.6 140.4 139.9 139.2 138.1 136.5 134.3 131.4 127.9 123.7 119.1 114.5 110.0 106.0 102.6 99.7 97.4 95.4 93.7 92.0 90.5 89.1 88.0 87.3 87.1 87.5 88.3 89.6 90.9 92.2 93.3 94.0 94.5 94.8 95.2 95.7 96.5 97.4 98.4 99.2 99.6 99.5 98.7 97.3 95.5 93.5 91.6 89.9 88.6 87.8 87.1 86.7 86.2 85.8 85.3 85.1 85.3 86.1 87.7 90.2 93.5 97.6 102.1 106.8 111.6 116.3 121.0 125.7 130.5 135.4 140.4 145.2 149.5 152.9 155.2 156.0 155.3 153.0 149.4 144.9 139.6 134.1 128.4 122.6 117.0 111.3 105.6 100.0 94.7 89.7 85.4 81.8 79.2 77.5
88.3 88.9 89.4 90.0 90.8 92.0 93.7 95.9 98.5 101.4 104.5 107.7 110.9 114.1 117.4 120.7 124.1 127.7 131.3 134.9 138.3 141.3 143.8 145.8 147.1 147.8 148.0 147.8 147.1 146.1 144.7 142.7 140.0 136.7 132.7 128.1 123.2 118.3 113.5 109.1 105.3 102.1 99.5 97.4 95.6 94.1 92.9 91.9 91.3 91.1 91.5 92.3 93.6 95.2 96.8 98.3 99.6 100.5 101.2 101.7 102.1 102.7 103.4 104.3 105.2 105.9 106.3 106.0 105.2 103.8 102.0 99.9 97.8 95.9 94.3 93.0 91.9 91.0 90.1 89.2 88.4 87.8 87.8 88.4 89.9 92.3 95.7 99.7 104.4 109.2 114.3 119.3 124.3 129.3 134.4 139.6 144.8 149.7 154.2 157.8 160.1 161.0 160.3 158.0 154.3 149.6 144.2 138.4 132.3 126.2 120.0 113.9 107.7 101.6 95.8 90.4 85.7 81.9 79.1 77.2
89.1 89.8 90.3 91.0 91.8 92.9 94.5 96.5 99.0 101.9 105.2 108.7 112.4 116.2 120.2 124.2 128.3 132.4 136.4 140.3 143.9 147.1 149.7 151.8 153.2 154.0 154.3 154.0 153.2 151.9 150.0 147.6 144.6 140.9 136.6 131.8 126.8 121.6 116.6 112.0 107.9 104.5 101.6 99.3 97.6 96.2 95.3 94.8 94.7 95.1 96.0 97.3 99.1 101.0 103.0 104.8 106.4 107.6 108.5 109.2 109.8 110.5 111.2 111.9 112.7 113.2 113.4 113.1 112.2 110.8 108.9 106.8 104.6 102.5 100.6 98.8 97.2 95.8 94.3 93.0 91.8 90.9 90.5 90.9 92.2 94.5 97.7 101.6 106.2 111.2 116.3 121.5 126.8 132.1 137.4 142.8 148.0 153.1 157.5 161.0 163.3 164.2 163.4 161.1 157.5 152.8 147.2 141.2 135.0 128.6 122.1 115.7 109.2 102.8 96.7 91.0 86.1 82.0 79.1 77.1
89.3 90.1 90.8 91.5 92.4 93.5 95.0 96.9 99.2 102.0 105.3 109.1 113.2 117.6 122.1 126.8 131.4 136.0 140.3 144.4 148.2 151.5 154.2 156.4 157.9 158.8 159.1 158.7 157.7 156.1 153.9 151.1 147.8 143.9 139.4 134.6 129.5 124.4 119.3 114.6 110.4 106.7 103.6 101.2 99.4 98.2 97.5 97.4 97.9 98.8 100.3 102.1 104.3 106.6 109.0 111.2 113.1 114.7 116.0 117.0 117.8 118.5 119.2 119.8 120.4 120.7 120.6 120.2 119.2 117.8 116.0 113.8 111.6 109.3 107.0 104.8 102.8 100.7 98.8 97.0 95.4 94.1 93.5 93.6 94.5 96.5 99.4 103.2 107.6 112.5 117.6 122.9 128.4 133.8 139.3 144.7 150.0 154.9 159.2 162.5 164.6 165.4 164.6 162.3 158.7 154.0 148.6 142.6 136.3 129.8 123.2 116.6 110.0 103.5 97.3 91.6 86.5 82.4 79.3 77.1
89.0 89.9 90.8 91.7 92.7 93.9 95.2 96.9 99.1 101.8 105.1 108.9 113.3 118.1 123.1 128.3 133.3 138.2 142.8 147.0 150.8 154.1 156.9 159.2 160.8 161.7 162.0 161.5 160.4 158.6 156.1 153.1 149.5 145.4 141.0 136.3 131.3 126.4 121.5 116.8 112.5 108.7 105.4 102.9 101.0 99.9 99.5 99.8 100.7 102.2 104.1 106.4 109.0 111.7 114.3 116.9 119.2 121.3 123.0 124.4 125.5 126.4 127.0 127.5 127.8 127.8 127.5 126.9 125.8 124.4 122.5 120.4 118.1 115.6 113.1 110.5 108.0 105.5 103.1 100.9 98.9 97.4 96.4 96.2 96.8 98.4 100.9 104.3 108.4 113.0 118.1 123.4 128.8 134.4 139.9 145.2 150.4 155.0 159.0 162.1 164.0 164.5 163.7 161.5 158.0 153.5 148.2 142.3 136.1 129.7 123.2 116.7 110.2 103.8 97.7 92.1 87.1 82.9 79.7 77.3
88.1 89.3 90.4 91.6 92.8 94.0 95.3 96.8 98.8 101.3 104.5 108.3 112.8 117.8 123.1 128.5 133.8 138.9 143.5 147.8 151.5 154.8 157.6 159.9 161.5 162.6 162.9 162.4 161.2 159.2 156.5 153.3 149.6 145.5 141.2 136.7 132.1 127.5 122.8 118.3 114.1 110.2 106.9 104.2 102.3 101.3 101.1 101.6 102.9 104.8 107.1 109.7 112.6 115.6 118.6 121.5 124.3 126.8 129.0 130.8 132.2 133.3 134.0 134.3 134.3 134.1 133.5 132.6 131.4 129.9 128.1 126.0 123.6 121.0 118.3 115.4 112.5 109.7 106.9 104.4 102.1 100.3 99.1 98.6 98.9 100.0 102.0 104.9 108.5 112.8 117.6 122.8 128.2 133.6 139.1 144.3 149.2 153.5 157.1 159.8 161.4 161.8 160.8 158.7 155.4 151.2 146.1 140.6 134.6 128.5 122.2 115.9 109.6 103.5 97.7 92.4 87.6 83.5 80.2 77.7
86.8 88.3 89.8 91.2 92.6 93.9 95.2 96.6 98.4 100.6 103.5 107.2 111.6 116.6 121.9 127.4 132.7 137.8 142.4 146.5 150.1 153.3 156.1 158.4 160.2 161.3 161.7 161.3 160.0 157.9 155.2 151.9 148.2 144.2 140.1 136.0 131.8 127.6 123.3 119.1 114.9 111.1 107.8 105.0 103.1 102.1 102.0 102.8 104.3 106.4 109.0 111.9 114.9 118.1 121.4 124.6 127.8 130.7 133.4 135.7 137.4 138.7 139.4 139.7 139.4 138.8 137.9 136.8 135.5 133.9 132.1 130.0 127.7 125.0 122.1 119.1 115.9 112.8 109.8 107.1 104.7 102.8 101.4 100.6 100.5 101.2 102.7 105.0 108.0 111.8 116.2 121.1 126.3 131.6 136.9 141.8 146.4 150.3 153.5 155.8 157.0 157.2 156.3 154.2 151.2 147.3 142.7 137.5 131.9 126.0 120.1 114.2 108.4 102.7 97.4 92.5 88.0 84.1 80.8 78.1
85.4 87.1 88.9 90.7 92.3 93.8 95.0 96.3 97.8 99.7 102.3 105.7 109.8 114.5 119.7 125.0 130.2 135.0 139.3 143.2 146.7 149.7 152.4 154.8 156.7 158.0 158.5 158.2 157.0 155.0 152.2 148.9 145.3 141.6 137.8 134.1 130.4 126.7 122.8 118.9 115.0 111.3 108.0 105.3 103.3 102.3 102.3 103.1 104.8 107.0 109.7 112.6 115.8 119.1 122.5 125.9 129.3 132.7 135.8 138.5 140.6 142.1 142.9 143.0 142.6 141.7 140.5 139.1 137.6 136.0 134.2 132.2 129.8 127.2 124.2 121.1 117.8 114.5 111.5 108.7 106.3 104.4 103.0 102.0 101.6 101.9 102.8 104.4 106.9 110.1 114.0 118.5 123.4 128.4 133.4 138.0 142.2 145.7 148.4 150.3 151.2 151.2 150.3 148.4 145.7 142.2 138.0 133.2 128.1 122.6 117.1 111.7 106.4 101.3 96.6 92.2 88.2 84.5 81.3 78.4
83.9 85.9 88.0 90.0 91.9 93.4 94.7 95.8 97.0 98.6 100.8 103.7 107.4 111.7 116.5 121.4 126.2 130.6 134.6 138.2 141.4 144.3 146.9 149.3 151.3 152.8 153.6 153.5 152.4 150.5 147.9 144.7 141.3 137.9 134.5 131.2 128.0 124.7 121.4 117.9 114.3 110.8 107.6 104.9 102.9 101.9 101.8 102.7 104.3 106.5 109.2 112.0 115.1 118.3 121.7 125.3 128.9 132.5 136.0 139.0 141.5 143.2 144.0 144.1 143.4 142.3 140.9 139.3 137.7 136.0 134.2 132.2 130.0 127.4 124.4 121.2 118.0 114.7 111.7 109.1 106.9 105.1 103.7 102.7 102.1 101.9 102.3 103.4 105.1 107.7 111.0 115.0 119.5 124.2 128.8 133.0 136.8 139.8 142.1 143.5 144.2 144.1 143.2 141.6 139.2 136.2 132.4 128.2 123.4 118.5 113.5 108.5 103.8 99.4 95.3 91.5 87.9 84.6 81.5 78.6
82.5 84.7 87.0 89.3 91.3 92.9 94.1 95.1 96.0 97.2 98.9 101.3 104.5 108.3 112.5 116.8 121.0 125.0 128.5 131.7 134.6 137.3 139.9 142.3 144.5 146.1 147.1 147.3 146.5 144.8 142.4 139.5 136.4 133.2 130.2 127.4 124.6 121.9 119.1 116.0 112.8 109.6 106.6 104.0 102.1 101.0 100.9 101.6 103.1 105.1 107.5 110.2 113.0 116.1 119.3 122.8 126.5 130.3 134.0 137.2 139.9 141.8 142.7 142.7 141.9 140.6 139.0 137.3 135.6 133.9 132.1 130.2 128.1 125.5 122.7 119.6 116.4 113.3 110.5 108.2 106.2 104.6 103.4 102.5 101.8 101.3 101.3 101.7 102.9 104.8 107.5 111.0 114.9 119.2 123.3 127.2 130.5 133.1 134.9 136.0 136.5 136.3 135.5 134.2 132.2 129.6 126.3 122.5 118.3 113.8 109.2 104.8 100.6 96.8 93.4 90.2 87.2 84.3 81.4 78.5
81.4 83.7 86.1 88.4 90.5 92.1 93.2 94.0 94.7 95.5 96.8 98.6 101.2 104.3 107.8 111.5 115.1 118.5 121.5 124.3 126.8 129.3 131.8 134.2 136.5 138.3 139.6 140.0 139.5 138.2 136.0 133.4 130.6 127.8 125.2 122.8 120.6 118.4 116.0 113.5 110.8 108.0 105.3 103.0 101.1 100.0 99.6 100.1 101.3 103.0 105.0 107.3 109.8 112.5 115.5 118.8 122.4 126.2 129.9 133.3 136.1 138.0 139.0 139.0 138.2 136.8 135.1 133.3 131.5 129.8 128.2 126.4 124.3 121.9 119.2 116.3 113.3 110.5 108.0 105.9 104.3 103.1 102.2 101.4 100.7 100.0 99.6 99.6 100.2 101.5 103.6 106.5 110.0 113.7 117.4 120.8 123.6 125.8 127.3 128.1 128.4 128.2 127.5 126.5 124.9 122.7 119.9 116.5 112.7 108.6 104.5 100.6 96.9 93.7 90.9 88.4 85.9 83.5 80.9 78.1
80.7 82.9 85.2 87.5 89.4 90.9 91.9 92.6 93.0 93.5 94.3 95.7 97.6 100.0 102.9 105.8 108.8 111.5 114.0 116.3 118.6 120.8 123.2 125.6 127.9 129.9 131.3 132.0 131.8 130.8 129.0 126.8 124.4 121.9 119.7 117.8 116.0 114.3 112.5 110.7 108.6 106.4 104.2 102.1 100.4 99.1 98.5 98.6 99.2 100.4 101.9 103.8 105.8 108.1 110.7 113.7 117.1 120.7 124.3 127.7 130.5 132.4 133.4 133.4 132.6 131.1 129.4 127.6 125.9 124.3 122.7 121.1 119.2 116.9 114.4 111.7 109.0 106.5 104.3 102.7 101.5 100.7 100.0 99.4 98.8 98.1 97.5 97.1 97.3 98.1 99.7 102.0 105.0 108.2 111.4 114.3 116.7 118.4 119.5 120.1 120.3 120.1 119.6 118.8 117.5 115.8 113.4 110.5 107.1 103.4 99.6 96.1 93.0 90.3 88.0 86.1 84.2 82.2 80.0 77.4
80.2 82.2 84.3 86.4 88.1 89.4 90.3 90.7 90.9 91.1 91.6 92.5 93.8 95.6 97.8 100.1 102.4 104.5 106.5 108.4 110.4 112.4 114.5 116.8 119.1 121.1 122.7 123.6 123.7 123.0 121.6 119.8 117.7 115.7 113.9 112.3 111.0 109.9 108.8 107.7 106.4 105.0 103.4 101.8 100.2 98.8 97.8 97.3 97.3 97.7 98.6 99.9 101.4 103.2 105.4 108.0 111.0 114.3 117.7 120.8 123.5 125.3 126.3 126.3 125.5 124.2 122.5 120.8 119.2 117.7 116.3 114.8 113.0 111.0 108.7 106.3 103.8 101.7 99.9 98.6 97.8 97.4 97.1 96.8 96.3 95.7 95.0 94.4 94.3 94.7 95.8 97.7 100.1 102.9 105.6 108.0 109.9 111.3 112.1 112.5 112.5 112.3 112.0 111.4 110.4 109.0 107.0 104.5 101.4 98.0 94.7 91.5 88.8 86.6 84.9 83.4 82.1 80.5 78.7 76.5
80.0 81.7 83.4 85.1 86.5 87.6 88.2 88.4 88.5 88.5 88.7 89.2 90.1 91.3 92.9 94.5 96.2 97.9 99.5 101.0 102.6 104.3 106.3 108.4 110.5 112.4 114.0 115.0 115.3 114.9 114.0 112.5 110.9 109.3 107.9 106.7 105.9 105.3 105.0 104.7 104.4 103.9 103.1 102.0 100.6 99.1 97.6 96.3 95.5 95.2 95.3 95.9 96.8 98.2 99.9 102.1 104.6 107.5 110.5 113.4 115.8 117.5 118.3 118.4 117.7 116.5 115.0 113.4 112.0 110.6 109.3 108.0 106.5 104.6 102.6 100.4 98.3 96.5 95.1 94.2 93.7 93.6 93.7 93.6 93.4 92.9 92.2 91.6 91.3 91.5 92.3 93.7 95.7 98.0 100.2 102.2 103.7 104.7 105.2 105.4 105.3 105.1 104.9 104.4 103.7 102.6 100.9 98.6 95.9 92.9 89.8 87.0 84.7 82.9 81.6 80.6 79.7 78.7 77.3 75.4
79.9 81.1 82.5 83.7 84.7 85.4 85.8 85.9 85.8 85.7 85.7 85.9 86.5 87.3 88.3 89.5 90.7 91.9 93.1 94.3 95.6 97.1 98.7 100.5 102.4 104.1 105.6 106.6 107.0 106.9 106.2 105.2 104.0 102.8 101.8 101.0 100.7 100.7 101.0 101.7 102.4 102.9 103.0 102.5 101.4 99.6 97.6 95.6 93.9 92.7 92.1 92.1 92.5 93.3 94.6 96.3 98.5 100.9 103.4 105.8 107.9 109.4 110.2 110.2 109.6 108.6 107.3 105.9 104.7 103.5 102.4 101.2 99.9 98.3 96.5 94.6 92.8 91.3 90.2 89.6 89.5 89.6 89.9 90.1 90.1 89.8 89.3 88.8 88.4 88.5 89.1 90.3 91.9 93.7 95.5 97.0 98.2 98.8 99.1 99.1 98.9 98.7 98.4 98.1 97.5 96.6 95.1 93.1 90.7 88.0 85.2 82.8 80.8 79.3 78.4 77.8 77.3 76.7 75.7 74.3
79.7 80.6 81.4 82.1 82.6 83.0 83.1 83.1 83.0 82.8 82.8 82.8 83.1 83.5 84.2 84.9 85.8 86.7 87.6 88.6 89.6 90.8 92.1 93.5 95.0 96.4 97.6 98.4 98.9 98.9 98.6 97.9 97.1 96.3 95.7 95.3 95.4 95.9 97.0 98.4 100.1 101.6 102.6 102.6 101.7 99.8 97.3 94.7 92.2 90.3 89.0 88.4 88.4 88.9 89.8 91.1 92.8 94.7 96.8 98.7 100.4 101.6 102.2 102.3 101.8 101.0 99.9 98.8 97.8 96.8 95.8 94.8 93.6 92.3 90.8 89.2 87.7 86.5 85.7 85.3 85.4 85.7 86.2 86.5 86.7 86.6 86.4 86.0 85.8 85.9 86.4 87.3 88.6 90.1 91.5 92.6 93.4 93.8 93.8 93.6 93.3 93.0 92.7 92.4 91.8 91.0 89.7 88.0 85.8 83.4 81.1 78.9 77.3 76.1 75.5 75.2 75.1 74.8 74.3 73.3
79.5 79.8 80.1 80.3 80.4 80.5 80.4 80.3 80.2 80.1 80.0 80.0 80.1 80.3 80.6 81.1 81.6 82.3 83.0 83.8 84.6 85.5 86.5 87.4 88.4 89.3 90.2 90.8 91.1 91.3 91.2 90.8 90.4 90.0 89.7 89.6 90.0 91.0 92.6 94.7 97.0 99.3 100.9 101.5 100.8 98.9 96.2 93.0 90.1 87.6 85.9 84.9 84.6 84.9 85.6 86.6 87.9 89.3 90.9 92.3 93.6 94.5 95.0 95.1 94.7 94.1 93.2 92.4 91.5 90.7 89.8 89.0 88.0 86.9 85.6 84.4 83.2 82.3 81.7 81.5 81.6 82.0 82.6 83.1 83.4 83.6 83.6 83.5 83.5 83.6 84.1 84.9 85.9 87.0 88.1 88.9 89.4 89.5 89.4 89.0 88.6 88.2 87.8 87.4 86.8 86.0 84.9 83.3 81.5 79.4 77.4 75.6 74.3 73.4 73.1 73.0 73.1 73.2 73.0 72.4
78.9 78.9 78.7 78.5 78.2 78.0 77.8 77.7 77.6 77.6 77.5 77.5 77.4 77.5 77.6 77.8 78.2 78.7 79.3 79.9 80.6 81.2 81.8 82.3 82.7 83.1 83.5 83.7 83.9 84.1 84.1 84.1 84.0 83.9 83.8 84.1 84.7 85.9 87.7 90.2 93.0 95.7 97.7 98.7 98.2 96.4 93.6 90.4 87.2 84.5 82.7 81.6 81.2 81.3 81.9 82.7 83.7 84.8 85.9 86.9 87.7 88.4 88.7 88.7 88.5 88.1 87.5 86.8 86.1 85.3 84.6 83.9 83.0 82.2 81.2 80.3 79.4 78.8 78.3 78.2 78.4 78.8 79.3 79.9 80.3 80.7 80.9 81.1 81.3 81.6 82.2 82.9 83.7 84.5 85.3 85.8 86.1 86.0 85.7 85.3 84.7 84.2 83.6 83.1 82.5 81.6 80.6 79.2 77.7 76.0 74.3 73.0 71.9 71.3 71.2 71.3 71.6 71.8 71.9 71.7
78.1 77.7 77.2 76.6 76.1 75.7 75.4 75.3 75.3 75.4 75.4 75.3 75.2 75.1 75.0 75.1 75.3 75.7 76.2 76.8 77.3 77.7 77.9 78.0 77.9 77.7 77.6 77.5 77.4 77.5 77.7 77.8 78.0 78.1 78.3 78.7 79.4 80.7 82.5 85.0 87.9 90.7 92.9 94.1 93.9 92.3 89.7 86.6 83.6 81.1 79.3 78.3 78.0 78.2 78.7 79.5 80.2 81.0 81.7 82.4 82.9 83.3 83.5 83.5 83.4 83.1 82.7 82.1 81.5 80.9 80.2 79.5 78.8 78.1 77.5 76.9 76.4 76.0 75.7 75.7 75.8 76.1 76.6 77.1 77.6 78.0 78.5 78.9 79.4 79.9 80.4 81.1 81.7 82.3 82.8 83.1 83.2 83.1 82.7 82.2 81.6 80.9 80.3 79.6 78.8 77.9 76.9 75.8 74.5 73.2 71.9 70.9 70.2 69.9 69.8 70.1 70.4 70.8 71.1 71.1
76.9 76.4 75.6 74.8 74.1 73.6 73.3 73.3 73.4 73.5 73.6 73.5 73.3 73.1 72.8 72.7 72.8 73.2 73.6 74.2 74.6 74.8 74.8 74.4 73.9 73.2 72.5 72.0 71.8 71.7 71.9 72.2 72.6 72.9 73.2 73.6 74.3 75.5 77.2 79.5 82.2 84.9 87.0 88.3 88.3 87.0 84.9 82.2 79.5 77.3 75.8 75.0 74.9 75.3 76.0 76.7 77.4 78.0 78.4 78.8 79.0 79.2 79.3 79.3 79.3 79.1 78.9 78.4 77.9 77.2 76.5 75.9 75.3 74.8 74.4 74.2 74.0 73.8 73.8 73.8 73.9 74.1 74.4 74.7 75.2 75.8 76.3 77.0 77.6 78.2 78.8 79.3 79.8 80.2 80.6 80.7 80.8 80.6 80.3 79.8 79.2 78.4 77.6 76.8 75.9 74.9 74.0 73.0 72.0 71.0 70.2 69.6 69.1 69.0 69.0 69.3 69.6 70.0 70.4 70.6
75.5 74.8 74.0 73.0 72.3 71.7 71.5 71.6 71.8 72.0 72.2 72.1 71.8 71.3 70.9 70.7 70.7 70.9 71.4 71.9 72.3 72.4 72.2 71.5 70.6 69.5 68.4 67.6 67.1 66.9 67.1 67.4 67.9 68.3 68.7 69.1 69.7 70.7 72.1 74.1 76.5 78.8 80.9 82.1 82.3 81.4 79.7 77.5 75.4 73.6 72.4 72.0 72.1 72.7 73.5 74.3 75.0 75.5 75.7 75.9 75.9 75.9 76.0 76.1 76.2 76.1 76.0 75.6 75.0 74.3 73.6 72.9 72.4 72.1 71.9 72.0 72.1 72.3 72.4 72.5 72.5 72.6 72.7 72.9 73.3 73.8 74.5 75.2 75.9 76.6 77.2 77.6 77.9 78.2 78.3 78.4 78.4 78.4 78.2 77.8 77.3 76.5 75.7 74.7 73.7 72.7 71.7 70.9 70.2 69.6 69.1 68.8 68.6 68.5 68.6 68.8 69.1 69.4 69.8 70.1
73.8 73.1 72.3 71.4 70.6 70.2 70.1 70.3 70.6 70.9 71.0 70.8 70.4 69.8 69.2 68.8 68.6 68.8 69.3 69.8 70.2 70.3 70.0 69.1 67.9 66.5 65.2 64.1 63.4 63.1 63.2 63.6 64.0 64.5 64.8 65.2 65.6 66.4 67.5 69.2 71.2 73.3 75.1 76.4 76.7 76.2 74.9 73.2 71.5 70.1 69.3 69.1 69.5 70.3 71.2 72.2 72.9 73.3 73.5 73.5 73.4 73.4 73.5 73.7 73.9 73.9 73.8 73.5 72.9 72.1 71.2 70.5 70.0 69.8 70.0 70.3 70.8 71.2 71.5 71.7 71.7 71.6 71.5 71.5 71.8 72.2 72.9 73.6 74.4 75.0 75.5 75.7 75.9 75.9 76.0 76.0 76.1 76.2 76.3 76.1 75.8 75.2 74.3 73.3 72.2 71.2 70.3 69.5 69.0 68.7 68.5 68.4 68.4 68.4 68.4 68.5 68.6 68.8 69.1 69.4
72.0 71.4 70.6 69.8 69.2 68.9 68.9 69.2 69.6 69.9 70.0 69.7 69.2 68.4 67.6 67.0 66.7 66.9 67.3 67.9 68.3 68.4 68.1 67.2 65.9 64.4 62.9 61.6 60.8 60.4 60.5 60.8 61.2 61.5 61.7 61.9 62.2 62.7 63.6 65.0 66.7 68.6 70.3 71.5 72.0 71.8 70.8 69.5 68.1 67.0 66.5 66.5 67.0 68.0 69.1 70.1 70.9 71.3 71.5 71.5 71.4 71.4 71.6 71.8 72.2 72.4 72.3 72.0 71.3 70.4 69.5 68.7 68.2 68.1 68.4 69.0 69.7 70.4 71.0 71.2 71.2 70.9 70.7 70.6 70.6 71.0 71.5 72.2 72.9 73.4 73.7 73.8 73.7 73.6 73.5 73.6 73.8 74.2 74.5 74.7 74.6 74.2 73.5 72.5 71.4 70.4 69.5 68.8 68.5 68.4 68.4 68.4 68.5 68.4 68.3 68.2 68.1 68.1 68.2 68.5
70.1 69.6 69.0 68.3 67.9 67.7 67.8 68.2 68.7 69.0 69.0 68.7 68.0 67.0 66.1 65.4 65.0 65.0 65.4 66.0 66.5 66.7 66.5 65.7 64.4 62.9 61.4 60.1 59.3 58.8 58.8 59.0 59.2 59.4 59.5 59.5 59.6 59.8 60.5 61.6 63.1 64.8 66.4 67.7 68.3 68.2 67.6 66.5 65.4 64.5 64.1 64.2 64.8 65.9 67.0 68.1 68.9 69.4 69.6 69.6 69.6 69.7 70.0 70.4 70.9 71.2 71.2 70.9 70.2 69.2 68.2 67.3 66.8 66.7 67.2 68.0 68.9 69.9 70.5 70.9 70.8 70.5 70.2 69.9 69.8 70.0 70.4 71.0 71.5 71.8 71.8 71.7 71.4 71.1 71.0 71.1 71.5 72.1 72.8 73.4 73.7 73.6 73.0 72.2 71.1 70.1 69.2 68.7 68.4 68.4 68.5 68.6 68.6 68.4 68.1 67.7 67.3 67.1 67.1 67.3
68.3 67.9 67.4 66.9 66.6 66.6 66.8 67.3 67.8 68.1 68.1 67.6 66.8 65.8 64.7 63.9 63.4 63.4 63.8 64.4 64.9 65.2 65.1 64.5 63.5 62.1 60.8 59.6 58.7 58.2 58.1 58.2 58.2 58.2 58.1 57.9 57.7 57.7 58.1 59.0 60.4 61.9 63.4 64.7 65.4 65.5 65.0 64.2 63.2 62.4 62.0 62.2 62.9 63.9 65.0 66.1 66.9 67.4 67.7 67.8 67.9 68.1 68.6 69.2 69.8 70.3 70.4 70.2 69.5 68.4 67.3 66.4 65.8 65.8 66.3 67.2 68.3 69.4 70.2 70.6 70.6 70.2 69.8 69.4 69.2 69.2 69.5 69.9 70.2 70.2 70.1 69.6 69.1 68.6 68.4 68.6 69.1 70.0 71.1 72.1 72.8 73.0 72.8 72.1 71.2 70.2 69.4 68.9 68.7 68.7 68.8 68.8 68.6 68.2 67.6 66.9 66.3 65.8 65.7 65.8
66.6 66.2 65.8 65.5 65.3 65.4 65.8 66.3 66.8 67.1 67.0 66.6 65.7 64.7 63.6 62.7 62.2 62.1 62.4 63.0 63.6 64.0 64.1 63.7 62.9 61.9 60.7 59.7 59.0 58.5 58.3 58.2 58.1 57.8 57.4 57.0 56.5 56.3 56.5 57.2 58.3 59.7 61.2 62.4 63.2 63.4 63.0 62.3 61.5 60.8 60.4 60.6 61.1 62.0 63.1 64.1 64.9 65.4 65.7 65.9 66.1 66.5 67.2 68.0 68.8 69.5 69.8 69.6 68.9 67.9 66.8 65.8 65.2 65.1 65.6 66.6 67.7 68.9 69.7 70.2 70.2 69.9 69.4 69.0 68.7 68.6 68.8 68.9 69.0 68.8 68.4 67.7 67.0 66.3 66.0 66.2 66.9 68.0 69.4 70.8 71.9 72.5 72.5 72.1 71.4 70.6 69.8 69.3 69.1 69.0 69.0 68.8 68.4 67.7 66.8 65.8 64.9 64.2 63.9 64.0
65.0 64.6 64.3 64.0 64.0 64.2 64.6 65.1 65.6 65.9 65.9 65.5 64.7 63.8 62.7 61.9 61.4 61.3 61.5 62.1 62.7 63.2 63.4 63.3 62.8 62.1 61.3 60.5 59.9 59.4 59.1 58.9 58.6 58.1 57.5 56.8 56.1 55.7 55.6 56.1 57.0 58.2 59.5 60.6 61.4 61.7 61.5 60.9 60.2 59.6 59.2 59.3 59.7 60.4 61.3 62.2 62.9 63.3 63.7 63.9 64.3 64.9 65.8 66.8 67.8 68.6 69.1 69.0 68.5 67.6 66.5 65.5 64.9 64.8 65.2 66.1 67.2 68.3 69.2 69.6 69.7 69.5 69.0 68.6 68.3 68.1 68.1 68.2 68.0 67.7 67.0 66.1 65.1 64.3 63.9 64.1 64.9 66.2 67.8 69.4 70.8 71.8 72.2 72.1 71.6 70.9 70.2 69.8 69.5 69.3 69.1 68.7 68.0 66.9 65.7 64.4 63.2 62.4 62.0 62.0
63.5 63.1 62.8 62.7 62.7 63.0 63.4 63.9 64.4 64.7 64.8 64.5 63.9 63.1 62.3 61.6 61.1 61.0 61.2 61.7 62.2 62.8 63.1 63.2 63.0 62.6 62.1 61.6 61.1 60.7 60.4 60.0 59.5 58.9 58.1 57.2 56.3 55.7 55.5 55.7 56.3 57.3 58.4 59.4 60.1 60.4 60.3 59.9 59.3 58.7 58.4 58.3 58.6 59.1 59.7 60.4 60.9 61.3 61.6 62.0 62.5 63.2 64.2 65.4 66.6 67.6 68.2 68.4 68.0 67.3 66.3 65.5 64.8 64.7 65.0 65.7 66.7 67.6 68.4 68.9 69.0 68.8 68.5 68.1 67.8 67.7 67.6 67.5 67.3 66.7 65.9 64.8 63.7 62.7 62.2 62.3 63.1 64.5 66.2 68.0 69.6 70.8 71.5 71.7 71.4 70.9 70.4 70.0 69.6 69.3 68.8 68.2 67.2 65.9 64.3 62.8 61.4 60.4 59.9 59.9
62.2 61.7 61.4 61.4 61.5 61.8 62.2 62.7 63.2 63.6 63.7 63.7 63.4 62.9 62.3 61.8 61.5 61.4 61.5 61.8 62.3 62.8 63.2 63.4 63.5 63.4 63.1 62.9 62.6 62.2 61.9 61.4 60.8 60.0 59.1 58.1 57.1 56.4 56.0 56.0 56.3 57.0 57.8 58.6 59.2 59.6 59.6 59.3 58.8 58.3 57.9 57.7 57.8 58.0 58.3 58.7 59.0 59.3 59.6 60.0 60.6 61.5 62.6 63.9 65.2 66.4 67.2 67.6 67.5 67.0 66.2 65.5 64.9 64.7 64.8 65.3 66.1 66.9 67.5 67.9 68.1 68.0 67.8 67.5 67.3 67.2 67.2 67.0 66.7 66.1 65.1 63.9 62.7 61.7 61.1 61.1 61.7 63.0 64.7 66.5 68.2 69.6 70.5 70.9 70.9 70.6 70.2 69.8 69.4 68.9 68.3 67.4 66.2 64.6 62.8 61.0 59.5 58.4 57.8 57.8
61.0 60.5 60.3 60.2 60.4 60.7 61.1 61.6 62.1 62.6 62.9 63.1 63.1 63.0 62.8 62.6 62.5 62.4 62.4 62.6 62.8 63.2 63.5 63.8 64.0 64.2 64.2 64.1 63.9 63.7 63.3 62.8 62.1 61.2 60.3 59.3 58.4 57.7 57.1 56.9 57.0 57.4 57.9 58.4 58.9 59.2 59.2 59.0 58.7 58.2 57.8 57.5 57.3 57.2 57.2 57.3 57.4 57.5 57.8 58.2 58.9 59.8 61.0 62.3 63.7 65.0 65.9 66.5 66.7 66.5 66.0 65.5 65.0 64.7 64.7 65.0 65.4 65.9 66.4 66.8 66.9 66.9 66.9 66.8 66.8 66.8 66.8 66.6 66.3 65.6 64.7 63.5 62.3 61.2 60.5 60.3 60.7 61.8 63.2 64.9 66.5 67.9 68.9 69.5 69.8 69.7 69.5 69.2 68.8 68.2 67.4 66.3 64.9 63.1 61.2 59.3 57.7 56.5 55.9 55.9
60.1 59.5 59.3 59.4 59.6 59.9 60.4 60.9 61.4 61.9 62.4 62.9 63.3 63.6 63.8 64.0 64.0 63.9 63.8 63.8 63.8 63.9 64.1 64.4 64.7 65.0 65.1 65.2 65.1 64.9 64.5 63.9 63.3 62.5 61.7 60.9 60.1 59.4 58.9 58.5 58.4 58.4 58.6 58.9 59.1 59.3 59.3 59.2 58.9 58.5 58.1 57.6 57.1 56.7 56.4 56.1 56.0 56.0 56.2 56.6 57.3 58.2 59.4 60.7 62.1 63.4 64.5 65.3 65.7 65.8 65.7 65.3 65.0 64.7 64.5 64.5 64.7 64.9 65.2 65.4 65.6 65.7 65.8 66.0 66.1 66.3 66.4 66.3 66.0 65.4 64.5 63.4 62.2 61.1 60.3 60.0 60.1 60.8 61.9 63.2 64.6 65.9 66.9 67.7 68.1 68.3 68.2 68.0 67.7 67.1 66.2 65.0 63.5 61.7 59.7 57.8 56.1 54.9 54.2 54.1
59.3 58.8 58.7 58.9 59.2 59.6 60.1 60.5 61.1 61.7 62.4 63.1 63.9 64.7 65.3 65.7 65.9 65.8 65.6 65.3 65.0 64.9 64.9 65.0 65.3 65.6 65.9 66.0 66.0 65.8 65.4 64.9 64.3 63.6 63.0 62.5 61.9 61.5 61.0 60.7 60.3 60.1 59.9 59.9 59.9 59.9 59.9 59.8 59.6 59.2 58.6 58.0 57.2 56.5 55.8 55.2 54.9 54.7 54.9 55.3 55.9 56.8 57.9 59.2 60.5 61.7 62.9 63.8 64.5 64.9 65.1 65.0 64.8 64.5 64.2 64.0 63.8 63.8 63.8 64.0 64.2 64.4 64.7 65.1 65.4 65.7 65.9 65.9 65.7 65.2 64.5 63.5 62.5 61.4 60.6 60.0 59.8 60.0 60.7 61.5 62.6 63.6 64.6 65.4 65.9 66.3 66.5 66.4 66.1 65.6 64.7 63.5 62.0 60.2 58.3 56.4 54.8 53.6 52.8 52.6
58.8 58.4 58.5 58.8 59.3 59.8 60.3 60.8 61.3 62.0 62.8 63.8 64.9 66.0 67.0 67.7 68.0 67.9 67.5 67.0 66.4 66.0 65.7 65.7 65.9 66.2 66.5 66.6 66.6 66.3 65.9 65.4 65.0 64.5 64.2 64.0 63.9 63.7 63.5 63.1 62.7 62.2 61.8 61.4 61.2 61.0 60.9 60.8 60.6 60.1 59.5 58.6 57.6 56.5 55.5 54.7 54.1 53.9 53.9 54.3 54.9 55.8 56.7 57.8 58.9 60.1 61.2 62.2 63.1 63.8 64.3 64.5 64.4 64.1 63.7 63.3 62.9 62.6 62.4 62.5 62.7 63.1 63.5 64.1 64.6 65.0 65.3 65.4 65.3 65.0 64.5 63.7 62.8 61.9 61.0 60.3 59.7 59.5 59.5 59.9 60.4 61.2 62.0 62.8 63.5 64.0 64.4 64.5 64.3 63.8 63.0 61.9 60.5 58.9 57.1 55.4 53.8 52.6 51.7 51.3
58.6 58.4 58.7 59.2 59.9 60.5 61.1 61.6 62.2 62.9 63.8 65.0 66.3 67.7 68.9 69.7 70.1 70.0 69.5 68.7 67.8 67.0 66.5 66.3 66.4 66.6 66.8 66.9 66.9 66.6 66.2 65.7 65.4 65.2 65.3 65.5 65.7 65.9 65.9 65.7 65.3 64.7 64.0 63.4 62.9 62.6 62.3 62.2 61.9 61.4 60.6 59.5 58.2 56.8 55.5 54.4 53.7 53.4 53.4 53.7 54.3 55.0 55.8 56.7 57.6 58.6 59.6 60.6 61.6 62.6 63.3 63.7 63.8 63.6 63.1 62.5 61.8 61.3 61.0 61.0 61.2 61.7 62.3 63.0 63.7 64.2 64.6 64.8 64.8 64.6 64.3 63.8 63.1 62.4 61.5 60.6 59.8 59.0 58.5 58.3 58.4 58.8 59.3 60.1 60.8 61.5 62.1 62.3 62.3 61.9 61.2 60.3 59.0 57.6 56.1 54.6 53.1 51.9 50.9 50.3
58.7 58.8 59.4 60.2 61.0 61.8 62.5 63.0 63.6 64.3 65.2 66.5 67.9 69.4 70.7 71.7 72.1 71.9 71.2 70.2 69.1 68.0 67.3 66.9 66.8 66.9 67.0 67.1 66.9 66.6 66.2 65.8 65.6 65.7 66.1 66.7 67.4 68.0 68.3 68.3 67.9 67.2 66.4 65.6 64.9 64.4 64.1 63.8 63.4 62.8 61.9 60.6 59.0 57.4 55.8 54.5 53.6 53.2 53.2 53.5 54.1 54.7 55.3 55.9 56.6 57.3 58.1 59.1 60.2 61.3 62.2 62.8 63.1 62.9 62.3 61.6 60.7 60.0 59.6 59.5 59.8 60.4 61.1 61.9 62.7 63.2 63.7 63.9 64.0 64.0 63.9 63.6 63.2 62.7 61.9 60.9 59.8 58.7 57.7 56.9 56.5 56.5 56.9 57.5 58.3 59.1 59.7 60.1 60.2 60.0 59.4 58.6 57.6 56.4 55.2 53.9 52.7 51.5 50.4 49.5
59.2 59.6 60.5 61.5 62.6 63.5 64.3 64.9 65.4 66.1 67.0 68.2 69.7 71.2 72.5 73.5 73.8 73.5 72.7 71.5 70.1 68.9 67.9 67.4 67.1 67.1 67.2 67.2 67.0 66.6 66.1 65.8 65.7 66.0 66.6 67.6 68.7 69.7 70.3 70.5 70.3 69.6 68.7 67.8 67.0 66.4 66.0 65.6 65.1 64.4 63.3 61.8 60.0 58.1 56.3 54.9 53.9 53.4 53.4 53.7 54.2 54.7 55.1 55.5 55.9 56.4 57.0 57.9 59.0 60.1 61.2 61.9 62.3 62.1 61.5 60.6 59.6 58.8 58.2 58.1 58.4 59.0 59.9 60.7 61.5 62.1 62.5 62.7 62.9 63.0 63.1 63.1 63.0 62.7 62.0 61.0 59.8 58.4 57.0 55.8 55.0 54.6 54.8 55.3 56.1 56.9 57.6 58.1 58.2 58.1 57.6 57.0 56.2 55.3 54.4 53.4 52.3 51.2 50.0 48.9
60.2 60.9 61.9 63.2 64.5 65.5 66.4 67.0 67.5 68.1 69.0 70.1 71.5 72.9 74.1 74.9 75.2 74.8 73.8 72.5 71.0 69.6 68.5 67.8 67.5 67.4 67.4 67.3 67.0 66.5 66.1 65.7 65.7 66.1 67.0 68.3 69.6 70.9 71.9 72.3 72.2 71.7 70.8 69.9 69.1 68.4 67.9 67.5 66.9 66.1 64.8 63.1 61.2 59.1 57.1 55.5 54.4 53.9 53.9 54.2 54.6 55.0 55.3 55.5 55.6 55.9 56.3 57.1 58.1 59.2 60.3 61.1 61.5 61.3 60.7 59.7 58.6 57.6 57.0 56.8 57.1 57.7 58.6 59.5 60.2 60.8 61.1 61.3 61.4 61.6 61.9 62.2 62.4 62.3 61.9 61.0 59.7 58.1 56.4 55.0 53.8 53.2 53.2 53.6 54.3 55.1 55.9 56.3 56.5 56.3 55.9 55.4 54.8 54.2 53.6 52.8 52.0 50.9 49.7 48.5
61.6 62.4 63.7 65.1 66.5 67.6 68.5 69.2 69.7 70.3 71.0 72.0 73.1 74.4 75.4 76.1 76.2 75.7 74.6 73.2 71.6 70.2 69.1 68.3 68.0 67.8 67.7 67.5 67.1 66.6 66.1 65.8 65.8 66.3 67.3 68.6 70.2 71.7 72.9 73.5 73.6 73.2 72.5 71.7 70.9 70.3 69.8 69.3 68.7 67.8 66.4 64.6 62.5 60.2 58.1 56.4 55.2 54.6 54.6 54.8 55.2 55.6 55.7 55.8 55.7 55.8 56.1 56.7 57.6 58.7 59.8 60.6 60.9 60.7 60.0 58.9 57.7 56.6 55.9 55.6 55.8 56.5 57.3 58.1 58.8 59.2 59.4 59.6 59.7 60.0 60.4 60.9 61.4 61.6 61.4 60.7 59.5 57.9 56.1 54.5 53.2 52.4 52.2 52.5 53.1 53.9 54.5 54.9 55.0 54.8 54.4 54.0 53.5 53.1 52.7 52.3 51.6 50.7 49.5 48.2
63.3 64.2 65.5 67.0 68.4 69.6 70.5 71.2 71.7 72.2 72.9 73.7 74.7 75.6 76.4 76.9 76.9 76.2 75.1 73.7 72.2 70.8 69.7 69.0 68.5 68.3 68.2 67.9 67.5 66.9 66.4 66.0 66.0 66.4 67.4 68.8 70.4 72.0 73.3 74.1 74.4 74.2 73.8 73.1 72.5 72.0 71.5 71.1 70.5 69.5 68.0 66.1 63.9 61.5 59.3 57.5 56.2 55.6 55.4 55.6 56.0 56.3 56.4 56.3 56.2 56.2 56.3 56.9 57.7 58.7 59.7 60.4 60.7 60.4 59.6 58.3 57.0 55.8 54.9 54.6 54.7 55.2 55.9 56.6 57.2 57.5 57.6 57.7 57.8 58.2 58.7 59.4 60.2 60.7 60.7 60.3 59.2 57.7 56.0 54.4 53.0 52.1 51.8 52.0 52.6 53.2 53.7 54.0 53.9 53.6 53.2 52.7 52.3 52.1 51.9 51.7 51.2 50.5 49.4 48.1
65.2 66.2 67.4 68.8 70.1 71.3 72.2 72.9 73.4 74.0 74.5 75.2 75.9 76.7 77.2 77.5 77.3 76.7 75.6 74.2 72.8 71.5 70.4 69.7 69.3 69.0 68.8 68.5 68.0 67.4 66.8 66.4 66.3 66.7 67.6 68.9 70.4 71.9 73.2 74.1 74.6 74.7 74.4 74.1 73.7 73.3 73.0 72.7 72.0 71.1 69.6 67.7 65.4 63.0 60.7 58.8 57.5 56.7 56.5 56.6 56.8 57.1 57.2 57.1 57.0 56.9 57.1 57.6 58.3 59.2 60.1 60.7 60.8 60.4 59.5 58.1 56.6 55.3 54.2 53.7 53.6 54.0 54.5 55.0 55.4 55.6 55.7 55.7 55.9 56.3 57.0 57.9 58.8 59.6 60.0 59.8 59.0 57.7 56.2 54.6 53.3 52.4 52.1 52.2 52.6 53.1 53.4 53.5 53.2 52.7 52.2 51.6 51.3 51.1 51.1 51.1 50.9 50.3 49.4 48.2
67.4 68.1 69.1 70.3 71.5 72.5 73.4 74.2 74.8 75.3 75.8 76.4 77.0 77.5 77.9 78.0 77.7 77.0 76.0 74.8 73.5 72.3 71.4 70.7 70.2 69.9 69.6 69.2 68.7 68.1 67.5 67.1 66.9 67.1 67.8 68.9 70.2 71.5 72.8 73.7 74.3 74.6 74.7 74.6 74.5 74.4 74.2 74.0 73.4 72.5 71.1 69.2 67.0 64.6 62.3 60.4 59.0 58.1 57.7 57.6 57.8 58.0 58.0 58.0 58.0 58.0 58.2 58.7 59.4 60.2 61.0 61.4 61.4 60.9 59.7 58.3 56.6 55.1 53.9 53.1 52.8 52.9 53.1 53.5 53.7 53.8 53.8 53.8 54.0 54.5 55.4 56.4 57.6 58.6 59.2 59.3 58.9 57.9 56.6 55.2 54.0 53.2 52.8 52.8 53.1 53.3 53.5 53.3 52.9 52.2 51.5 50.9 50.5 50.4 50.5 50.6 50.6 50.2 49.6 48.6
69.6 70.0 70.7 71.6 72.5 73.4 74.2 74.9 75.6 76.2 76.8 77.3 77.8 78.2 78.4 78.4 78.1 77.5 76.6 75.6 74.5 73.4 72.6 71.9 71.3 70.9 70.5 70.1 69.6 69.0 68.4 67.9 67.7 67.7 68.2 68.9 69.9 71.0 72.1 73.0 73.7 74.2 74.5 74.8 74.9 75.1 75.2 75.0 74.6 73.8 72.5 70.8 68.7 66.4 64.2 62.2 60.7 59.6 59.0 58.8 58.8 58.9 59.0 59.1 59.2 59.4 59.7 60.3 61.0 61.7 62.3 62.6 62.5 61.7 60.5 58.9 57.1 55.3 53.9 52.8 52.2 52.0 51.9 52.0 52.1 52.1 52.1 52.1 52.4 53.1 54.0 55.3 56.6 57.8 58.7 59.1 58.9 58.2 57.2 56.0 55.0 54.3 53.9 53.8 53.9 53.9 53.8 53.5 52.8 52.0 51.2 50.5 50.1 50.0 50.1 50.4 50.5 50.4 50.0 49.3
71.6 71.8 72.1 72.5 73.1 73.8 74.5 75.3 76.1 76.8 77.5 78.1 78.5 78.8 78.9 78.9 78.6 78.1 77.4 76.5 75.7 74.8 74.0 73.2 72.6 72.0 71.5 71.0 70.5 69.9 69.4 68.9 68.6 68.5 68.7 69.1 69.8 70.6 71.4 72.2 73.0 73.6 74.2 74.7 75.2 75.6 75.8 75.9 75.6 75.0 73.8 72.3 70.4 68.3 66.2 64.3 62.7 61.5 60.6 60.2 60.0 60.0 60.1 60.3 60.6 61.0 61.5 62.2 62.9 63.6 64.1 64.2 63.9 63.0 61.7 59.9 58.0 56.1 54.4 53.1 52.1 51.5 51.1 50.9 50.7 50.7 50.7 50.9 51.3 52.1 53.2 54.5 56.0 57.3 58.4 59.0 59.1 58.7 58.0 57.1 56.3 55.6 55.2 54.9 54.8 54.7 54.4 53.8 53.1 52.1 51.3 50.6 50.1 50.0 50.2 50.5 50.8 50.9 50.7 50.4
73.6 73.3 73.2 73.2 73.5 73.9 74.6 75.4 76.3 77.2 78.0 78.7 79.1 79.4 79.5 79.5 79.2 78.9 78.4 77.8 77.1 76.4 75.6 74.8 74.0 73.3 72.6 72.0 71.4 70.9 70.4 70.1 69.7 69.5 69.5 69.6 69.9 70.3 70.9 71.6 72.3 73.1 73.9 74.7 75.4 76.0 76.4 76.6 76.5 76.0 75.1 73.9 72.3 70.5 68.6 66.7 65.1 63.7 62.6 61.9 61.5 61.4 61.5 61.7 62.2 62.8 63.5 64.3 65.0 65.7 66.1 66.1 65.7 64.7 63.3 61.5 59.6 57.5 55.6 54.0 52.6 51.6 50.8 50.3 50.0 49.8 49.8 50.1 50.7 51.6 52.9 54.3 55.8 57.3 58.5 59.3 59.6 59.5 59.0 58.3 57.6 57.0 56.5 56.2 55.8 55.5 55.0 54.3 53.5 52.6 51.8 51.1 50.7 50.6 50.8 51.1 51.5 51.8 51.9 51.8
75.3 74.7 74.2 73.8 73.7 74.0 74.6 75.4 76.5 77.5 78.5 79.2 79.8 80.1 80.2 80.2 80.1 79.9 79.7 79.3 78.8 78.2 77.4 76.5 75.5 74.6 73.7 73.0 72.4 71.9 71.6 71.3 71.0 70.8 70.6 70.4 70.3 70.5 70.8 71.3 72.0 72.9 73.8 74.8 75.7 76.4 77.0 77.3 77.3 77.0 76.4 75.5 74.3 72.9 71.3 69.6 67.9 66.4 65.1 64.1 63.4 63.1 63.1 63.5 64.1 64.8 65.7 66.5 67.3 67.9 68.2 68.2 67.7 66.7 65.4 63.7 61.7 59.7 57.7 55.8 54.1 52.7 51.5 50.6 50.1 49.8 49.8 50.1 50.8 51.9 53.2 54.7 56.2 57.7 58.9 59.8 60.3 60.4 60.2 59.7 59.1 58.5 57.9 57.3 56.8 56.3 55.7 55.0 54.2 53.4 52.6 52.1 51.8 51.7 51.9 52.3 52.7 53.1 53.4 53.6
76.7 75.9 75.0 74.4 74.0 74.1 74.7 75.6 76.7 77.9 79.0 79.9 80.5 80.9 81.1 81.1 81.2 81.2 81.1 81.0 80.6 80.1 79.3 78.2 77.1 75.9 74.8 74.0 73.4 73.0 72.8 72.6 72.5 72.2 71.9 71.5 71.2 71.1 71.1 71.5 72.2 73.1 74.2 75.2 76.2 77.1 77.7 78.1 78.2 78.2 77.9 77.4 76.6 75.6 74.4 72.9 71.3 69.7 68.2 66.9 66.0 65.5 65.4 65.7 66.3 67.2 68.1 69.0 69.8 70.3 70.5 70.4 69.9 69.1 67.9 66.4 64.6 62.7 60.7 58.7 56.8 55.0 53.5 52.2 51.3 50.8 50.7 51.0 51.8 52.8 54.2 55.6 57.1 58.6 59.8 60.7 61.3 61.6 61.5 61.1 60.6 59.9 59.2 58.5 57.7 57.0 56.3 55.7 55.0 54.4 53.9 53.6 53.4 53.4 53.6 54.0 54.4 54.8 55.2 55.6
77.8 76.9 75.9 75.1 74.6 74.6 75.1 76.1 77.3 78.7 79.9 80.9 81.5 81.9 82.1 82.3 82.4 82.6 82.7 82.8 82.6 82.1 81.2 80.1 78.7 77.3 76.1 75.1 74.5 74.2 74.1 74.1 74.1 73.9 73.5 73.0 72.6 72.2 72.1 72.4 73.0 73.9 75.1 76.2 77.3 78.1 78.8 79.2 79.5 79.7 79.7 79.6 79.3 78.8 78.0 76.9 75.4 73.8 72.1 70.6 69.4 68.6 68.3 68.5 69.1 70.0 70.9 71.7 72.4 72.8 73.0 72.8 72.4 71.7 70.8 69.7 68.3 66.8 65.0 63.1 61.1 59.0 57.1 55.4 54.1 53.2 52.8 53.0 53.6 54.6 55.8 57.1 58.5 59.8 61.0 61.9 62.6 62.9 63.0 62.7 62.2 61.4 60.6 59.6 58.7 57.8 57.1 56.5 56.0 55.7 55.5 55.4 55.4 55.6 55.8 56.1 56.4 56.8 57.3 57.8
78.8 77.9 76.9 76.1 75.5 75.5 76.1 77.1 78.4 79.8 81.1 82.1 82.8 83.2 83.4 83.6 83.8 84.1 84.4 84.6 84.6 84.1 83.3 82.0 80.5 78.9 77.5 76.4 75.8 75.5 75.6 75.8 75.9 75.8 75.5 74.9 74.3 73.9 73.7 73.9 74.5 75.5 76.6 77.8 78.9 79.8 80.5 80.9 81.3 81.7 82.0 82.4 82.7 82.7 82.3 81.6 80.3 78.8 77.0 75.3 73.8 72.7 72.2 72.2 72.7 73.4 74.1 74.8 75.3 75.6 75.6 75.4 75.1 74.7 74.2 73.6 72.8 71.9 70.6 68.9 67.0 64.8 62.5 60.3 58.5 57.1 56.2 56.0 56.3 57.0 58.0 59.2 60.4 61.5 62.5 63.4 64.1 64.6 64.7 64.5 64.0 63.1 62.0 60.9 59.7 58.7 57.9 57.4 57.1 57.1 57.3 57.5 57.8 58.0 58.2 58.5 58.7 59.0 59.4 59.9
79.6 78.9 78.1 77.4 77.0 77.0 77.7 78.7 80.1 81.5 82.8 83.8 84.4 84.7 84.9 85.1 85.4 85.8 86.2 86.6 86.6 86.2 85.3 84.0 82.4 80.6 79.1 78.0 77.3 77.2 77.4 77.7 77.9 77.9 77.7 77.2 76.6 76.1 75.9 76.1 76.7 77.7 79.0 80.2 81.3 82.2 82.9 83.4 83.9 84.5 85.2 86.0 86.8 87.3 87.5 87.1 86.2 84.7 82.9 81.1 79.4 78.0 77.2 77.0 77.1 77.5 78.0 78.4 78.6 78.6 78.4 78.2 78.0 77.9 78.0 78.1 78.1 77.9 77.3 76.2 74.5 72.3 69.7 67.0 64.5 62.4 60.9 60.1 59.9 60.2 60.8 61.7 62.6 63.5 64.4 65.3 66.0 66.5 66.8 66.6 66.0 65.1 63.8 62.4 61.0 59.8 59.0 58.5 58.5 58.7 59.2 59.7 60.2 60.5 60.8 60.9 61.0 61.2 61.5 61.9
80.3 80.0 79.5 79.0 78.9 79.1 79.9 81.0 82.4 83.8 85.0 85.9 86.4 86.7 86.8 87.0 87.2 87.7 88.2 88.6 88.7 88.4 87.5 86.2 84.5 82.7 81.1 80.0 79.3 79.2 79.4 79.8 80.2 80.3 80.1 79.7 79.2 78.7 78.6 78.9 79.6 80.7 82.0 83.3 84.5 85.4 86.1 86.8 87.4 88.2 89.3 90.5 91.8 92.9 93.6 93.6 93.0 91.8 90.0 88.1 86.2 84.6 83.5 82.9 82.6 82.6 82.7 82.7 82.4 82.1 81.7 81.3 81.3 81.5 82.1 82.9 83.8 84.6 84.8 84.4 83.1 81.0 78.3 75.1 71.9 69.0 66.7 65.1 64.2 63.9 64.1 64.6 65.2 65.9 66.7 67.5 68.3 68.9 69.2 69.1 68.5 67.5 66.0 64.3 62.7 61.3 60.3 59.9 60.0 60.4 61.1 61.9 62.5 62.9 63.1 63.2 63.2 63.2 63.3 63.6
81.0 81.1 81.1 81.0 81.2 81.7 82.6 83.9 85.3 86.6 87.8 88.5 89.0 89.1 89.1 89.2 89.4 89.8 90.3 90.8 90.9 90.7 89.8 88.5 86.9 85.1 83.5 82.4 81.7 81.6 81.8 82.3 82.7 82.9 82.8 82.5 82.0 81.7 81.7 82.1 83.0 84.2 85.6 87.1 88.3 89.4 90.3 91.1 91.9 93.0 94.4 96.1 97.8 99.4 100.6 101.1 100.9 99.8 98.2 96.3 94.2 92.4 91.0 89.9 89.2 88.7 88.2 87.7 86.9 86.1 85.4 84.9 84.8 85.3 86.4 88.0 89.7 91.4 92.5 92.9 92.1 90.2 87.3 83.7 79.9 76.2 73.0 70.6 69.0 68.1 67.8 67.8 68.2 68.7 69.5 70.3 71.1 71.8 72.2 72.2 71.6 70.4 68.8 66.8 64.9 63.3 62.1 61.6 61.6 62.2 63.0 63.9 64.6 65.0 65.1 65.1 64.9 64.8 64.8 65.0
81.7 82.3 82.8 83.2 83.8 84.7 85.8 87.2 88.6 89.9 91.0 91.6 92.0 92.0 92.0 92.0 92.1 92.4 92.9 93.3 93.4 93.2 92.4 91.2 89.6 87.9 86.4 85.2 84.6 84.4 84.6 85.0 85.4 85.6 85.6 85.4 85.1 85.0 85.1 85.7 86.8 88.2 89.8 91.4 92.9 94.1 95.2 96.3 97.5 98.9 100.7 102.7 104.9 106.9 108.5 109.5 109.6 108.8 107.4 105.5 103.4 101.3 99.6 98.1 96.9 95.8 94.7 93.4 92.1 90.8 89.6 88.8 88.7 89.3 90.7 92.8 95.3 97.7 99.6 100.7 100.4 98.8 95.9 92.0 87.6 83.3 79.4 76.3 74.0 72.5 71.8 71.5 71.6 72.1 72.7 73.6 74.5 75.3 75.9 75.9 75.3 74.0 72.2 70.0 67.7 65.8 64.4 63.6 63.5 63.9 64.7 65.5 66.2 66.5 66.6 66.5 66.2 66.0 65.9 66.0
82.5 83.6 84.6 85.6 86.7 87.9 89.3 90.8 92.3 93.6 94.6 95.2 95.5 95.5 95.4 95.3 95.4 95.6 95.9 96.2 96.3 96.1 95.4 94.2 92.8 91.2 89.7 88.6 87.8 87.5 87.6 87.9 88.2 88.4 88.4 88.3 88.2 88.3 88.6 89.5 90.7 92.3 94.2 96.0 97.8 99.4 100.8 102.3 103.8 105.6 107.8 110.2 112.8 115.2 117.2 118.5 118.9 118.4 117.2 115.4 113.3 111.1 109.0 107.1 105.3 103.6 101.8 99.9 97.9 96.0 94.3 93.1 92.8 93.3 94.8 97.1 99.9 102.9 105.3 106.9 107.1 105.7 102.9 98.9 94.3 89.5 85.2 81.6 78.9 77.1 76.0 75.6 75.6 76.0 76.7 77.6 78.6 79.6 80.2 80.3 79.7 78.3 76.3 73.8 71.2 68.9 67.1 66.0 65.5 65.7 66.2 66.8 67.3 67.5 67.5 67.3 67.0 66.7 66.6 66.6
83.3 84.9 86.4 87.9 89.4 91.1 92.8 94.4 96.0 97.4 98.4 99.1 99.4 99.5 99.4 99.4 99.3 99.5 99.6 99.8 99.7 99.4 98.7 97.6 96.2 94.8 93.4 92.2 91.4 91.0 90.9 90.9 91.1 91.2 91.2 91.2 91.2 91.5 92.1 93.2 94.7 96.5 98.6 100.8 102.9 104.9 106.8 108.7 110.7 112.9 115.5 118.3 121.2 123.9 126.2 127.7 128.5 128.3 127.3 125.6 123.6 121.3 118.9 116.6 114.3 111.9 109.4 106.8 104.1 101.6 99.3 97.7 96.9 97.1 98.4 100.6 103.4 106.4 109.1 110.9 111.3 110.2 107.6 103.8 99.2 94.5 90.1 86.5 83.6 81.7 80.6 80.1 80.1 80.5 81.3 82.4 83.5 84.6 85.3 85.4 84.7 83.2 81.0 78.3 75.3 72.6 70.3 68.6 67.7 67.4 67.5 67.7 67.9 67.9 67.8 67.5 67.2 66.9 66.9 67.0
84.2 86.1 88.0 90.0 92.0 94.1 96.1 98.0 99.7 101.2 102.4 103.3 103.8 104.0 104.1 104.1 104.0 104.0 104.0 103.9 103.6 103.1 102.4 101.3 100.0 98.6 97.3 96.1 95.1 94.5 94.1 93.9 93.8 93.8 93.8 93.8 94.0 94.5 95.4 96.6 98.4 100.4 102.8 105.3 107.8 110.2 112.6 115.1 117.6 120.4 123.3 126.5 129.6 132.5 135.0 136.8 137.8 137.9 137.1 135.7 133.7 131.3 128.7 126.0 123.1 120.2 117.0 113.7 110.4 107.2 104.4 102.2 100.9 100.6 101.4 103.1 105.5 108.3 110.7 112.4 113.0 112.1 109.9 106.5 102.4 98.0 94.0 90.7 88.1 86.4 85.4 85.1 85.2 85.9 86.8 88.0 89.2 90.3 91.0 91.1 90.4 88.7 86.3 83.2 79.9 76.7 73.8 71.6 70.0 69.1 68.6 68.3 68.1 67.9 67.6 67.2 67.0 66.8 66.9 67.2
84.9 87.1 89.5 91.9 94.3 96.7 99.0 101.2 103.2 105.0 106.4 107.6 108.4 109.0 109.3 109.4 109.3 109.2 108.9 108.6 108.0 107.3 106.4 105.3 104.0 102.6 101.2 99.9 98.8 97.9 97.2 96.7 96.3 96.1 96.1 96.2 96.5 97.2 98.2 99.7 101.6 103.9 106.4 109.2 112.1 115.0 118.0 121.0 124.1 127.4 130.7 134.1 137.5 140.5 143.2 145.1 146.3 146.7 146.1 144.9 142.9 140.5 137.8 134.7 131.4 127.9 124.1 120.3 116.4 112.6 109.2 106.5 104.5 103.6 103.7 104.7 106.4 108.5 110.5 111.9 112.4 111.8 110.0 107.3 103.9 100.4 97.1 94.4 92.4 91.1 90.5 90.6 91.0 91.9 93.0 94.3 95.6 96.7 97.3 97.3 96.4 94.5 91.9 88.5 84.8 81.1 77.7 74.8 72.5 70.8 69.6 68.7 68.1 67.5 67.1 66.7 66.5 66.6 66.8 67.3
85.6 88.0 90.6 93.4 96.2 98.9 101.6 104.0 106.3 108.4 110.2 111.8 113.1 114.0 114.7 115.1 115.1 114.9 114.4 113.7 112.8 111.8 110.6 109.3 107.9 106.5 105.0 103.6 102.3 101.0 100.0 99.1 98.5 98.1 97.9 98.1 98.5 99.4 100.6 102.2 104.2 106.6 109.3 112.3 115.5 118.9 122.4 126.0 129.6 133.3 137.0 140.7 144.2 147.3 150.0 152.1 153.4 154.0 153.7 152.6 150.8 148.4 145.5 142.1 138.4 134.4 130.2 125.9 121.5 117.3 113.5 110.2 107.6 106.0 105.2 105.4 106.2 107.5 108.9 109.9 110.4 110.0 108.8 106.8 104.4 101.9 99.6 97.8 96.6 96.0 96.0 96.5 97.4 98.5 99.9 101.2 102.5 103.5 103.9 103.7 102.5 100.5 97.5 93.9 89.9 85.7 81.7 78.1 75.0 72.5 70.6 69.1 67.9 67.1 66.5 66.1 66.0 66.2 66.7 67.4
86.2 88.6 91.5 94.5 97.6 100.6 103.5 106.3 108.9 111.3 113.6 115.7 117.5 119.1 120.2 120.9 121.0 120.7 120.0 119.0 117.7 116.3 114.8 113.3 111.7 110.1 108.5 106.9 105.2 103.6 102.2 101.0 100.0 99.4 99.2 99.4 100.0 100.9 102.3 103.9 106.0 108.4 111.1 114.3 117.7 121.4 125.4 129.5 133.6 137.7 141.7 145.6 149.1 152.3 155.0 157.1 158.5 159.2 159.2 158.3 156.6 154.3 151.3 147.7 143.7 139.3 134.7 130.0 125.3 120.8 116.6 113.0 109.9 107.6 106.1 105.3 105.3 105.8 106.5 107.2 107.6 107.5 106.9 105.9 104.5 103.1 101.9 101.1 100.8 101.0 101.7 102.8 104.1 105.5 107.1 108.5 109.7 110.4 110.6 110.0 108.6 106.3 103.1 99.2 94.8 90.2 85.7 81.4 77.6 74.4 71.7 69.6 67.9 66.8 66.0 65.6 65.7 66.1 66.8 67.6
86.6 89.1 92.0 95.2 98.5 101.8 105.0 108.0 110.9 113.8 116.5 119.1 121.6 123.7 125.3 126.3 126.7 126.4 125.5 124.1 122.5 120.7 118.8 117.0 115.1 113.3 111.5 109.5 107.5 105.6 103.7 102.2 100.9 100.2 99.9 100.1 100.8 101.8 103.2 104.9 106.9 109.2 111.9 115.0 118.5 122.5 126.7 131.2 135.7 140.1 144.3 148.3 151.8 154.9 157.6 159.7 161.2 162.1 162.2 161.6 160.1 157.8 154.7 151.0 146.7 142.1 137.3 132.3 127.5 122.8 118.5 114.6 111.1 108.3 106.2 104.7 103.9 103.7 103.9 104.3 104.8 105.1 105.2 105.0 104.7 104.4 104.3 104.5 105.1 106.1 107.4 109.0 110.8 112.6 114.3 115.7 116.7 117.2 117.0 116.1 114.3 111.7 108.2 104.1 99.5 94.6 89.6 84.8 80.4 76.4 73.0 70.3 68.2 66.7 65.8 65.5 65.6 66.2 67.0 68.0
86.8 89.3 92.3 95.6 99.0 102.5 105.8 109.1 112.3 115.5 118.7 121.8 124.9 127.5 129.7 131.1 131.7 131.4 130.4 128.8 126.7 124.5 122.3 120.1 118.0 115.9 113.7 111.4 109.1 106.8 104.6 102.6 101.2 100.3 99.9 100.2 100.9 102.0 103.4 105.0 106.8 108.9 111.4 114.4 117.9 121.9 126.2 130.9 135.6 140.2 144.6 148.5 152.0 155.0 157.6 159.7 161.3 162.3 162.6 162.1 160.8 158.6 155.5 151.7 147.3 142.5 137.6 132.6 127.8 123.1 118.8 114.8 111.2 108.1 105.5 103.5 102.2 101.5 101.3 101.7 102.3 103.1 103.8 104.6 105.2 105.9 106.8 107.8 109.2 110.9 112.8 115.0 117.2 119.3 121.1 122.5 123.3 123.4 122.9 121.5 119.4 116.4 112.8 108.5 103.7 98.6 93.3 88.1 83.1 78.6 74.6 71.4 68.9 67.1 66.1 65.8 66.0 66.6 67.5 68.5
87.0 89.4 92.3 95.7 99.2 102.7 106.2 109.6 113.0 116.5 120.0 123.6 127.2 130.4 133.0 134.8 135.6 135.4 134.3 132.4 130.1 127.6 125.0 122.5 120.0 117.6 115.2 112.6 109.9 107.2 104.6 102.4 100.7 99.7 99.3 99.6 100.3 101.4 102.7 104.2 105.8 107.6 109.8 112.5 115.8 119.7 124.0 128.7 133.4 138.1 142.4 146.2 149.6 152.5 155.0 157.0 158.7 159.8 160.3 160.0 158.9 156.8 153.7 149.9 145.5 140.6 135.7 130.8 126.0 121.6 117.5 113.6 110.1 106.9 104.1 101.8 100.2 99.2 99.0 99.4 100.3 101.5 103.0 104.5 106.0 107.5 109.1 110.9 112.8 115.1 117.6 120.2 122.8 125.1 127.0 128.3 128.9 128.8 127.8 126.0 123.5 120.4 116.6 112.2 107.4 102.1 96.7 91.2 85.8 80.8 76.4 72.8 70.0 68.0 66.9 66.5 66.7 67.3 68.1 69.1
87.0 89.4 92.3 95.6 99.1 102.6 106.1 109.5 113.0 116.7 120.5 124.4 128.3 131.8 134.8 136.9 138.0 137.9 136.8 134.9 132.4 129.6 126.7 124.0 121.2 118.6 115.8 112.9 109.9 106.9 104.0 101.5 99.6 98.5 98.0 98.3 99.1 100.1 101.4 102.6 104.0 105.5 107.3 109.6 112.5 116.1 120.2 124.7 129.4 133.8 138.0 141.7 144.9 147.6 149.9 151.9 153.6 154.8 155.5 155.4 154.4 152.5 149.5 145.8 141.3 136.6 131.7 127.0 122.5 118.4 114.6 111.1 107.7 104.7 101.9 99.7 98.0 97.0 96.9 97.5 98.7 100.5 102.5 104.7 106.8 108.9 111.1 113.3 115.8 118.5 121.3 124.3 127.2 129.7 131.7 132.9 133.3 132.8 131.5 129.4 126.7 123.3 119.5 115.1 110.3 105.1 99.7 94.0 88.4 83.2 78.4 74.5 71.4 69.2 68.0 67.5 67.6 68.1 68.9 69.6
87.0 89.3 92.1 95.3 98.7 102.1 105.5 108.9 112.4 116.0 119.9 123.9 128.0 131.8 135.1 137.4 138.7 138.7 137.7 135.8 133.2 130.4 127.4 124.4 121.5 118.6 115.6 112.5 109.2 105.9 102.8 100.1 98.1 96.8 96.3 96.5 97.2 98.2 99.3 100.4 101.4 102.5 103.9 105.8 108.3 111.5 115.3 119.4 123.7 127.9 131.8 135.2 138.1 140.6 142.8 144.8 146.4 147.8 148.6 148.7 147.9 146.1 143.3 139.7 135.4 130.7 126.1 121.6 117.5 113.8 110.4 107.3 104.4 101.7 99.2 97.1 95.6 94.8 94.9 95.8 97.5 99.7 102.2 104.9 107.5 110.0 112.5 115.0 117.7 120.6 123.8 126.9 130.0 132.7 134.7 135.9 136.1 135.4 133.8 131.5 128.6 125.2 121.4 117.2 112.6 107.5 102.1 96.5 90.8 85.4 80.5 76.3 73.0 70.7 69.4 68.8 68.8 69.1 69.6 70.1
87.1 89.2 91.9 94.9 98.1 101.3 104.5 107.7 111.0 114.6 118.3 122.4 126.4 130.3 133.6 136.1 137.5 137.7 136.9 135.1 132.6 129.8 126.9 123.9 120.9 117.9 114.7 111.4 107.9 104.5 101.2 98.3 96.1 94.7 94.2 94.3 94.9 95.8 96.7 97.6 98.3 99.1 100.1 101.5 103.5 106.2 109.5 113.2 117.1 120.9 124.3 127.4 130.0 132.3 134.3 136.1 137.8 139.2 140.1 140.4 139.9 138.3 135.7 132.2 128.1 123.7 119.3 115.2 111.5 108.2 105.4 102.7 100.3 98.0 95.9 94.2 93.0 92.6 93.1 94.3 96.4 99.0 101.9 104.9 107.7 110.5 113.1 115.7 118.5 121.5 124.6 127.9 131.1 133.8 135.8 137.0 137.1 136.3 134.6 132.2 129.3 126.0 122.4 118.4 114.1 109.3 104.1 98.6 92.9 87.5 82.4 78.1 74.7 72.3 70.8 70.1 69.9 70.0 70.1 70.3
87.2 89.2 91.7 94.4 97.3 100.2 103.1 106.1 109.1 112.4 115.9 119.7 123.5 127.3 130.5 133.0 134.5 134.9 134.3 132.8 130.6 128.0 125.2 122.4 119.4 116.4 113.2 109.8 106.3 102.7 99.3 96.3 94.0 92.5 91.8 91.8 92.3 93.0 93.8 94.4 94.9 95.4 96.0 97.0 98.6 100.7 103.5 106.6 109.9 113.2 116.2 118.8 121.1 123.1 124.9 126.6 128.3 129.7 130.8 131.2 130.8 129.5 127.1 123.9 120.1 116.0 111.9 108.2 104.9 102.1 99.8 97.7 95.7 94.0 92.4 91.1 90.4 90.4 91.2 92.9 95.3 98.2 101.3 104.5 107.4 110.2 112.8 115.3 118.0 120.9 124.0 127.2 130.3 133.0 135.0 136.2 136.3 135.5 133.8 131.5 128.7 125.7 122.3 118.7 114.7 110.3 105.4 100.1 94.6 89.1 84.1 79.7 76.2 73.7 72.1 71.2 70.7 70.6 70.5 70.3
87.4 89.2 91.3 93.8 96.3 98.8 101.4 103.9 106.6 109.5 112.7 116.1 119.6 123.0 126.0 128.4 130.0 130.6 130.3 129.1 127.3 125.1 122.6 120.0 117.2 114.3 111.2 107.8 104.3 100.7 97.3 94.3 91.9 90.3 89.4 89.2 89.5 90.0 90.6 91.0 91.3 91.5 91.9 92.6 93.7 95.4 97.6 100.1 102.8 105.5 108.0 110.2 112.1 113.8 115.4 117.0 118.5 120.0 121.1 121.7 121.5 120.3 118.3 115.4 111.9 108.2 104.5 101.2 98.4 96.0 94.1 92.5 91.0 89.8 88.7 88.0 87.7 88.2 89.4 91.4 94.1 97.2 100.4 103.6 106.5 109.2 111.6 113.9 116.3 119.0 121.8 124.8 127.8 130.4 132.4 133.5 133.7 133.0 131.5 129.4 127.0 124.2 121.3 118.1 114.6 110.5 106.0 101.0 95.7 90.3 85.3 80.9 77.4 74.7 73.0 71.9 71.3 70.8 70.4 70.0
87.7 89.2 91.0 92.9 95.0 97.1 99.2 101.4 103.7 106.1 108.8 111.8 114.8 117.8 120.5 122.7 124.3 125.1 125.0 124.3 123.0 121.3 119.2 116.9 114.4 111.7 108.8 105.6 102.2 98.7 95.4 92.4 90.0 88.2 87.1 86.7 86.7 87.0 87.3 87.6 87.7 87.8 88.0 88.4 89.2 90.5 92.1 94.1 96.2 98.3 100.3 102.0 103.5 104.9 106.3 107.7 109.1 110.5 111.6 112.3 112.3 111.4 109.7 107.2 104.1 100.8 97.6 94.7 92.2 90.2 88.7 87.5 86.5 85.7 85.1 84.8 85.1 85.9 87.5 89.8 92.7 95.9 99.1 102.2 105.0 107.5 109.6 111.6 113.7 116.0 118.5 121.2 123.8 126.2 128.1 129.2 129.5 129.0 127.8 126.1 124.1 121.8 119.3 116.6 113.5 109.9 105.8 101.1 96.1 90.9 86.0 81.7 78.1 75.3 73.4 72.1 71.3 70.7 70.1 69.4
88.0 89.1 90.4 91.9 93.5 95.1 96.8 98.5 100.4 102.4 104.6 107.0 109.5 112.0 114.3 116.3 117.8 118.7 119.1 118.8 118.0 116.8 115.2 113.4 111.2 108.8 106.1 103.1 100.0 96.7 93.5 90.6 88.2 86.3 85.1 84.4 84.1 84.1 84.2 84.3 84.4 84.4 84.5 84.8 85.4 86.3 87.5 88.9 90.4 92.0 93.4 94.7 95.8 96.9 98.0 99.2 100.5 101.8 102.9 103.6 103.7 103.1 101.7 99.6 97.1 94.2 91.5 88.9 86.8 85.1 83.8 82.9 82.2 81.8 81.6 81.8 82.4 83.7 85.6 88.0 91.0 94.2 97.4 100.4 103.0 105.2 107.0 108.7 110.4 112.2 114.3 116.5 118.8 120.9 122.6 123.7 124.1 123.8 122.9 121.7 120.1 118.4 116.5 114.3 111.7 108.5 104.8 100.5 95.7 90.9 86.1 81.8 78.2 75.4 73.3 71.9 70.9 70.1 69.4 68.6
88.3 89.0 89.8 90.7 91.7 92.8 94.1 95.4 96.9 98.5 100.2 102.1 104.1 106.0 107.9 109.6 111.1 112.1 112.7 112.9 112.6 112.0 110.9 109.5 107.7 105.7 103.3 100.6 97.7 94.8 91.9 89.1 86.7 84.8 83.3 82.3 81.7 81.5 81.4 81.3 81.4 81.4 81.5 81.8 82.2 82.8 83.6 84.6 85.6 86.6 87.6 88.5 89.3 90.1 91.0 92.0 93.1 94.2 95.1 95.8 96.0 95.6 94.6 93.0 90.9 88.7 86.3 84.2 82.3 80.9 79.7 79.0 78.5 78.3 78.4 78.9 79.9 81.4 83.5 86.1 89.1 92.2 95.2 98.0 100.4 102.4 104.0 105.4 106.6 108.0 109.6 111.3 113.1 114.8 116.2 117.2 117.7 117.6 117.2 116.4 115.3 114.1 112.7 111.0 108.9 106.3 103.0 99.1 94.7 90.1 85.6 81.4 77.9 75.0 72.8 71.3 70.1 69.2 68.4 67.7
88.6 88.8 89.0 89.3 89.8 90.4 91.2 92.2 93.3 94.5 95.9 97.3 98.7 100.2 101.7 103.1 104.4 105.6 106.5 107.1 107.3 107.1 106.5 105.5 104.1 102.4 100.3 98.0 95.5 92.9 90.3 87.8 85.5 83.6 81.9 80.7 79.8 79.2 78.9 78.7 78.8 78.9 79.1 79.3 79.7 80.1 80.7 81.2 81.9 82.4 83.0 83.6 84.1 84.7 85.4 86.1 87.0 87.8 88.6 89.2 89.4 89.2 88.6 87.4 85.9 84.1 82.3 80.4 78.8 77.5 76.4 75.7 75.3 75.3 75.6 76.3 77.5 79.2 81.4 84.0 86.9 89.9 92.8 95.4 97.6 99.4 100.8 101.9 102.8 103.8 104.8 106.0 107.2 108.4 109.5 110.3 110.7 110.9 110.7 110.3 109.8 109.1 108.2 107.0 105.4 103.2 100.4 96.9 93.0 88.8 84.6 80.6 77.1 74.3 72.0 70.3 69.0 68.1 67.3 66.7
88.7 88.4 88.0 87.8 87.7 87.8 88.3 88.9 89.8 90.8 91.8 92.8 93.8 94.9 96.0 97.1 98.3 99.5 100.6 101.6 102.2 102.4 102.2 101.5 100.5 99.0 97.3 95.3 93.2 91.1 88.9 86.7 84.6 82.6 80.9 79.4 78.2 77.4 76.8 76.6 76.6 76.8 77.1 77.5 77.9 78.2 78.5 78.8 79.1 79.3 79.6 79.9 80.2 80.7 81.1 81.7 82.3 82.9 83.4 83.8 84.1 84.0 83.6 82.9 81.9 80.6 79.2 77.7 76.2 75.0 73.9 73.1 72.7 72.7 73.1 73.9 75.2 77.0 79.2 81.7 84.5 87.3 90.0 92.5 94.6 96.3 97.6 98.5 99.2 99.8 100.3 100.9 101.5 102.2 102.7 103.2 103.6 103.8 103.9 103.9 103.7 103.5 103.0 102.3 101.1 99.4 97.1 94.2 90.8 87.0 83.2 79.6 76.2 73.4 71.0 69.2 67.9 66.9 66.2 65.8
88.6 87.9 87.0 86.2 85.6 85.3 85.4 85.9 86.5 87.3 88.1 88.8 89.5 90.2 91.0 91.9 93.0 94.2 95.5 96.6 97.5 98.1 98.2 97.7 96.9 95.7 94.2 92.6 91.0 89.2 87.5 85.7 83.8 82.0 80.1 78.5 77.1 76.0 75.3 75.0 75.0 75.3 75.8 76.2 76.6 76.9 77.1 77.1 77.1 77.1 77.2 77.4 77.6 77.9 78.2 78.6 78.9 79.2 79.5 79.7 79.9 79.9 79.7 79.4 78.8 78.0 76.9 75.7 74.4 73.1 72.0 71.1 70.6 70.5 70.9 71.7 73.1 74.8 77.0 79.4 82.0 84.6 87.2 89.5 91.6 93.3 94.5 95.4 96.0 96.3 96.4 96.4 96.3 96.3 96.4 96.4 96.6 96.8 97.0 97.2 97.4 97.5 97.4 97.0 96.2 95.0 93.2 90.9 88.1 85.0 81.7 78.4 75.3 72.5 70.1 68.3 66.8 65.8 65.2 64.9
88.4 87.2 85.9 84.6 83.6 83.0 82.9 83.1 83.6 84.3 84.9 85.4 85.8 86.3 86.8 87.5 88.5 89.8 91.1 92.4 93.5 94.2 94.5 94.2 93.5 92.5 91.3 90.0 88.7 87.4 86.1 84.7 83.1 81.4 79.6 77.9 76.3 75.0 74.2 73.8 73.9 74.3 74.8 75.4 75.8 76.1 76.1 76.0 75.9 75.7 75.7 75.8 76.0 76.3 76.5 76.7 76.8 76.8 76.8 76.8 76.8 76.8 76.8 76.8 76.6 76.1 75.4 74.4 73.2 71.9 70.6 69.6 68.9 68.7 69.1 69.9 71.2 72.9 74.9 77.2 79.5 82.0 84.4 86.6 88.7 90.4 91.8 92.7 93.2 93.3 93.0 92.5 91.8 91.2 90.6 90.2 90.0 90.0 90.2 90.6 90.9 91.2 91.4 91.3 90.9 90.2 89.0 87.3 85.3 82.8 80.1 77.3 74.5 71.9 69.5 67.5 66.0 64.9 64.3 64.2
87.9 86.5 84.8 83.2 81.9 81.0 80.7 80.8 81.2 81.7 82.3 82.6 82.9 83.1 83.5 84.1 85.0 86.2 87.6 89.0 90.2 91.0 91.3 91.0 90.4 89.4 88.4 87.3 86.4 85.5 84.6 83.6 82.4 80.9 79.2 77.5 75.8 74.5 73.5 73.1 73.2 73.7 74.3 74.9 75.4 75.6 75.6 75.4 75.1 74.9 74.9 75.0 75.2 75.5 75.7 75.8 75.7 75.5 75.1 74.8 74.7 74.6 74.7 74.9 74.9 74.8 74.3 73.5 72.3 71.0 69.6 68.4 67.6 67.3 67.6 68.4 69.6 71.2 73.1 75.1 77.2 79.5 81.7 83.9 86.0 87.9 89.4 90.4 91.0 90.9 90.3 89.3 88.1 86.8 85.6 84.7 84.1 83.9 83.9 84.2 84.6 85.0 85.4 85.6 85.5 85.2 84.6 83.7 82.4 80.7 78.8 76.5 74.1 71.6 69.3 67.2 65.5 64.3 63.7 63.6
87.3 85.7 83.8 82.0 80.5 79.4 78.9 79.0 79.3 79.7 80.2 80.4 80.6 80.7 80.9 81.4 82.2 83.4 84.8 86.2 87.4 88.2 88.5 88.2 87.6 86.6 85.7 84.8 84.1 83.6 83.1 82.5 81.6 80.4 78.9 77.2 75.5 74.2 73.2 72.8 72.9 73.4 74.1 74.8 75.3 75.5 75.4 75.1 74.7 74.5 74.5 74.7 75.0 75.4 75.6 75.6 75.4 74.9 74.3 73.8 73.4 73.2 73.4 73.6 73.8 73.9 73.6 72.8 71.7 70.3 68.9 67.6 66.7 66.3 66.5 67.2 68.4 69.9 71.5 73.4 75.3 77.2 79.3 81.5 83.6 85.6 87.3 88.5 89.1 89.0 88.2 86.8 85.1 83.2 81.4 80.0 79.0 78.4 78.2 78.4 78.8 79.2 79.6 80.0 80.2 80.4 80.4 80.2 79.7 78.9 77.6 76.0 74.0 71.7 69.4 67.2 65.4 64.0 63.3 63.1
86.5 84.9 83.0 81.1 79.5 78.3 77.8 77.6 77.9 78.2 78.6 78.8 78.8 78.8 79.0 79.4 80.2 81.3 82.7 84.0 85.2 85.9 86.1 85.8 85.1 84.2 83.3 82.5 82.0 81.7 81.5 81.2 80.7 79.7 78.4 76.9 75.3 74.0 73.1 72.7 72.9 73.4 74.1 74.8 75.3 75.4 75.3 75.0 74.6 74.4 74.4 74.7 75.2 75.6 75.9 76.0 75.6 75.0 74.2 73.4 72.8 72.5 72.5 72.8 73.1 73.2 73.0 72.4 71.3 69.8 68.3 67.0 66.0 65.6 65.7 66.4 67.5 68.9 70.4 72.0 73.6 75.4 77.3 79.4 81.5 83.7 85.5 86.9 87.6 87.5 86.5 84.9 82.7 80.4 78.1 76.1 74.7 73.8 73.4 73.3 73.6 73.9 74.3 74.8 75.3 75.9 76.5 77.0 77.3 77.3 76.8 75.8 74.3 72.3 70.0 67.7 65.6 64.0 63.0 62.6
85.5 84.1 82.4 80.5 78.9 77.7 77.1 76.8 76.9 77.2 77.4 77.5 77.5 77.4 77.5 77.9 78.6 79.7 81.0 82.3 83.4 84.1 84.2 83.8 83.1 82.1 81.2 80.5 80.1 80.0 80.0 79.9 79.6 78.9 77.8 76.5 75.1 73.9 73.1 72.8 73.0 73.6 74.3 75.0 75.4 75.5 75.4 75.0 74.6 74.5 74.6 75.0 75.5 76.1 76.5 76.5 76.1 75.4 74.4 73.4 72.7 72.2 72.1 72.4 72.7 72.8 72.6 72.0 70.9 69.5 67.9 66.6 65.6 65.2 65.3 66.0 67.0 68.3 69.7 71.0 72.5 74.0 75.7 77.6 79.8 81.9 83.9 85.4 86.2 86.1 85.1 83.3 80.8 78.1 75.5 73.1 71.3 70.1 69.4 69.2 69.2 69.5 69.8 70.4 71.1 72.0 73.1 74.2 75.3 76.1 76.3 75.9 74.8 73.1 70.8 68.4 66.1 64.2 62.9 62.2
84.6 83.4 81.9 80.2 78.7 77.6 76.8 76.5 76.4 76.5 76.5 76.5 76.4 76.3 76.4 76.7 77.4 78.5 79.7 81.0 82.0 82.6 82.7 82.3 81.5 80.5 79.6 78.9 78.5 78.4 78.5 78.5 78.4 77.9 77.0 75.9 74.7 73.7 73.1 72.9 73.2 73.8 74.5 75.2 75.6 75.7 75.5 75.1 74.8 74.6 74.8 75.3 75.9 76.6 77.0 77.1 76.7 75.9 74.8 73.7 72.8 72.3 72.1 72.2 72.4 72.5 72.3 71.7 70.6 69.2 67.8 66.4 65.5 65.1 65.3 66.0 67.0 68.1 69.3 70.5 71.7 72.9 74.4 76.2 78.3 80.4 82.4 84.0 84.9 84.8 83.8 81.9 79.3 76.4 73.5 70.9 68.9 67.4 66.5 66.0 65.9 66.0 66.3 66.8 67.7 68.8 70.3 72.0 73.7 75.2 76.1 76.2 75.5 74.0 71.8 69.3 66.8 64.6 62.9 61.9
