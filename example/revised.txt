4 Structure
  4.1 Materials and processes
  4.2 Limit loads
  + Fatigue loads
  4.3 Ultimate loads
5 Verification
  5.1 Test the loads of 4.2 through 4.3.
