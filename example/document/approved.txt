PUMP SPECIFICATION

3.0 REQUIREMENTS
3.1 Flow
The pump shall deliver 40 liters a minute.
3.2 Noise
The pump shall be quieter than 70 dB.

4.0 VERIFICATION
4.1 Bench test
Verify 3.1 through 3.2 with the cases of Appendix A.

APPENDIX A Test cases
A.1 Cold start
