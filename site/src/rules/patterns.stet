// Which ends fit which, in every crate. A code picks one by its position, so these lists can never
// be changed, added to or put in another order.
//
// They were sifted from millions of random ones. Only about one in a thousand makes a large crate,
// which is too few to search for while the player waits. patterns.tests checks every one.
//
// Each word is a course, given by its two ends:
//   _  a base      A to D  the tongue of a jagged crack, whose groove is a to d
//   ^  a lip       X, Y    the tongue of a smooth crack, whose groove is x or y
//   =  a collar
import ./codes { CrateSize }

pub fn patterns_for(size: CrateSize) -> [Text] {
  match size {
    :small => small
    :medium => medium
    :large => large
  }
}

const small: List<Text> = [
  "=A a= =X xx", "=A a= _a A^", "=A aX xB b=", "=A aX xX xx", "=A aa AA a^", "=A aa Aa A^",
  "=X =A ax _x", "=X xA ax XX", "=X xX =A ax", "=X xX =Y y=", "=X xY yX =Y", "=X xx XA aX",
  "=X xx _Y yy", "_A aX _X xx", "_A aX x= =x", "_A aX xx XX", "_A a^ =X =x", "_A aa AX xx",
  "_X =X _X xX", "_X _X xA ax", "_X _X x^ =X", "_X _X xx X^", "_X xX xA ax", "_X xY yy _X",
  "_X x^ _X xx", "_X xx XA ax", "=A a= _B bX xx", "=A aB bX xC c=", "=A aB bX xx XX",
  "=A aB ba Aa A^", "=A aB bb BX xx", "=A aX =B bX _x", "=A aX =X xA aX", "=A aX _B bb Bx",
  "=A aX _Y yX xy", "=A aX x= _B b^", "=A aX xA aA aX", "=A aX xB bx XX", "=A aX xX =Y y=",
  "=A aX xX xA aX", "=A aX xY yx _y", "=A aX xx _Y yy", "=A a^ _A aX xx", "=A aa AB bX xx",
  "=A aa AX xB bx", "=A aa AX xX xX", "=A aa AX xx X^", "=X _A aB ba Ax", "=X _A aB bx X=",
  "=X _A aX xx X^", "=X _X xx XY yY", "=X xA a= _Y yY", "=X xA aX =A a^", "=X xA aX xA aX",
  "=X xA a^ _X _X", "=X xA a^ _X xx", "=X xA ax =B b=", "=X xX =A aa AX", "=X xX xX =A a=",
  "=X xX xX =Y yy", "=X xX xY yX _y", "=X x^ _X _A aX", "=X x^ _X xA ax", "=X xx XX =A a^",
  "=X xx Xx =Y yY", "=X xx _A aa A^", "=X xx _X xY yY", "=X xx _Y yA ay", "_A aA a= =a A^",
  "_A aB bX xx Xx", "_A aB ba AX xx", "_A aX _B bX xx", "_A aX _x Xa A=", "_A aX xA aX _x",
  "_A aX xB b= =x", "_A aX xB bx Xx", "_A aX xX =A a=", "_A aX xX xx X^", "_A aX x^ _X xx",
  "_A aX xx XB bX", "_A a^ _X _X xx", "_A a^ _X xX xx", "_A aa Aa AX xX", "_X =Y yY _X xx",
  "_X =Y yx XY _Y", "_X =x XA aB b=", "_X _A aX xX _X", "_X _A aX xY yy", "_X _X =X xY yY",
  "_X _X xA aB bx", "_X _X xA ax X^", "_X _X xX =A a=", "_X _Y yA aX xY", "_X _Y yX xA ay",
  "_X xA aB bx XX", "_X xA aY yy _X", "_X xA aa A^ =X", "_X xA ax XB bX", "_X xX =Y yy =X",
  "_X xX xA aB bx", "_X xY _y Yx Xx", "_X xY yA ay _X", "_X x^ =A aa AX", "_X x^ _A aX x=",
  "_X x^ _X =A a=", "_X x^ _Y yy _X", "_X xx =A aB b=", "_X xx XA aB bX", "_X xx XX _Y yY",
]

const medium: List<Text> = [
  "=A a= _X _A aX xX", "=A a= _X xx X^ _X", "=A aA aX _a Ax X=", "=A aB bX _X xx XX",
  "=A aB bX _x XX _x", "=A aB bX xx =b B=", "=A aX x= _Y yY yY", "=A aX xA aX =X x^",
  "=A aX xB b= =a A^", "=A aX xX _A aa A=", "=A a^ _A aB ba A=", "=A a^ _X _X xx XX",
  "=A aa A= _B bA a^", "=A aa AX _X =X xX", "=A aa AX _x XA a^", "=A aa AX x^ =X xx",
  "=X =A aX xX _B bx", "=X =Y yA aX xX xY", "=X _A aA ax _A a=", "=X _A aY yx XX xY",
  "=X _A aa AY yX xY", "=X _A ax _A aB bx", "=X _X =A aX xY yy", "=X _X xA aY yy YY",
  "=X _X xY yA ay Yy", "=X _Y yA ax Xy YY", "=X _Y yX xA aY _X", "=X _Y yy YX x^ _Y",
  "=X _Y yy _Y yX x^", "=X x= _A aX xB b^", "=X x= _x XA aY yY", "=X xA aB bC c= =x",
  "=X xA aX _B bA a=", "=X xA aY =y Yy YX", "=X xA aY yx _X xY", "=X xA a^ =A aX xx",
  "=X xA a^ _a Ax _X", "=X xA aa A^ =A aX", "=X xA ax XY yX _y", "=X xX _Y _Y yx XY",
  "=X xX xA ax =A a^", "=X xX xX xX _Y yY", "=X xY _Y yA ay Yx", "=X xY yA ax Xx =y",
  "=X xY yA ay _X _X", "=X xY yX xA ax =Y", "=X xY yx =A aX xY", "=X x^ _X _Y yy Yy",
  "=X xx XY _Y yA ax", "=X xx _A a^ =B bX", "=X xx _Y y^ _Y yy", "_A a= =A aX xB bx",
  "_A aA a^ _A aX xx", "_A aB ba AX x= =X", "_A aB bb BX x= =X", "_A aX =A a= _X x^",
  "_A aX =X xB bx XX", "_A aX =Y yX xB b=", "_A aX _A aX xB b=", "_A aX _A aX xX =X",
  "_A aX _X _B bX xx", "_A aX x= _B bX xx", "_A aX xB bx _X _X", "_A aX xX =X xY yy",
  "_A aX xX =Y yy _Y", "_A aX xY =y Yx XX", "_A aX x^ =x XB b=", "_A aX xx =X _Y yY",
  "_A aX xx XY =y YX", "_A aX xx XY yy =X", "_A aX xx _B bX xx", "_A a^ _X =a AX xx",
  "_A aa A= =A aX x^", "_A aa AX =B bx X=", "_A aa AX x= =Y yx", "_A aa A^ _X xx _X",
  "_X _A aB bX xX =x", "_X _A aX xY yy YY", "_X _X _X xA aY yy", "_X _X _X xA aa A^",
  "_X _X xA aa Aa A^", "_X _X xX xA aB b=", "_X _X xY yY =X x^", "_X _X xY y^ =Y yy",
  "_X _X x^ =X xA a^", "_X _X xx X^ _Y yy", "_X _X xx _Y yY yY", "_X _Y _A aY yx Xy",
  "_X _Y yA aX _X xY", "_X _Y yY _X xx XY", "_X x= _A aY yX xy", "_X xA a= _B bX xx",
  "_X xA aB bx XX =X", "_X xA aB bx _X =x", "_X xA aB bx _X _X", "_X xA aX _X _a Ax",
  "_X xA aY _y YX _y", "_X xA aY y= =x Xy", "_X xA aY yx _y YY", "_X xA aY yy _X xX",
  "_X xA aa AY yy _X", "_X xA ax =X xY yy", "_X xA ax X^ _X _X", "_X xA ax _X =Y yy",
  "_X xA ax _Y yy _Y", "_X xX xA aa A^ _X", "_X xX x^ =A a= _X", "_X xX x^ =Y yy _X",
  "_X xY _A aa Ay _X", "_X xY _y Yx =X xY", "_X xY yX x^ =y _X", "_X xY yy =X =A a=",
  "_X xx =A aX xB bx", "_X xx =Y yY =X xx", "_X xx =Y yY _X xY", "_X xx XA aB bX =X",
  "_X xx XA aY yy _X", "_X xx XX =Y yY yY", "_X xx _A aX _Y yy", "_X xx _X xY _y Yx",
]

const large: List<Text> = [
  "=A aA aA aA a^ =X _x",
  "=A aX _a AA aX _X xX",
  "=A aX xX xX xX _Y y=",
  "=A aa AX x^ _X _a AX",
  "=X _x _A aA aA aA a=",
  "=X xX xX xX _A aY y=",
  "=X xX xX xX _Y yA a=",
  "_A a= =a AX xX xX xX",
  "_A a= _A aX xA aY yy",
  "_A aX _X =a AA aX xX",
  "_A aX _a AA aX =X x^",
  "_A aX xX xX xX _Y y=",
  "_A aa AX _a AX x^ _X",
  "_X =X _X xA aY yY yy",
  "_X =X _X xY yY yy Y^",
  "_X _A aX xX _a AA aX",
  "_X _X _X xA aa Aa AX",
  "_X _X _X xA aa Aa A^",
  "_X _X _X xA ax XB bX",
  "_X _X _X xY yx XA aX",
  "_X _X xA aA aa AX =X",
  "_X x= _A aA aA aA a^",
  "_X xA aa Aa A^ =X _X",
  "_X xA ax XB bX =X _X",
  "_X xX xX xX _Y yA a=",
  "_X xY yY yy YX =X _X",
  "=A a= _B bC cX _X xX xX",
  "=A a= _X xX =B bB bX xX",
  "=A aA aX x^ _X =a AX x^",
  "=A aB bB bb B^ _A aX _x",
  "=A aB bX =C c= _X xX xX",
  "=A aX _A aY yB bY yy _x",
  "=A aX _B ba AA aX xX _X",
  "=A aX x^ =a Aa AX x^ =X",
  "=A aX x^ _X =B bb BX x^",
  "=A aX xx X^ =B bx X^ _x",
  "=A a^ =X xX xX xX _a A=",
  "=A aa AX xB b^ _X _a AX",
  "=A aa AX xX xX _X =B b^",
  "=X _A aX _B bb BA aX x^",
  "=X _A aa AX xB b^ _a AX",
  "=X _Y yA aX xX xX _a Ay",
  "=X xA ax X^ _B bx X^ =x",
  "=X xX xX _A aa AX _Y yY",
  "=X xX xX _A aa AY yY y=",
  "=X xY y^ _Y yX xY _A ax",
  "=X x^ =A ax XX _B bX x^",
  "_A a= _B bA a= =a Ab B^",
  "_A a= _X xX xX =a AY yX",
  "_A aA aX _X xX xX =Y yy",
  "_A aA aX x= _Y yY yY yY",
  "_A aB b= =b BX xX xX xX",
  "_A aB bX x= =Y yY yY yY",
  "_A aB bX xX xX =X _Y yy",
  "_A aB ba AX _X =a AX xX",
  "_A aB bb BX _X =b BX x^",
  "_A aX =X xB bY yy _b Bx",
  "_A aX =a AA aX xB bX _X",
  "_A aX _X =B ba AA aX xX",
  "_A aX _X x^ =B bb BA aX",
  "_A aX _X x^ _B bA aX x^",
  "_A aX _X x^ _a AB bA aX",
  "_A aX _x =A aY yY yy Y^",
  "_A aX _x XY =X xy YX x^",
  "_A aX x= _B bB bB bB b^",
  "_A aX xA a= =Y yY yY yY",
  "_A aX xX =a AB bA aX _X",
  "_A aX xX _B bb BA aX =X",
  "_A aX xX _X _B bb BA aX",
  "_A aX xX xX xX _Y yB b=",
  "_A aX xY yX =y _x Xy Y^",
  "_A aX xY yy =X =B ba Ax",
  "_A aX x^ =a AB bA aX _X",
  "_A aX x^ =x XB bX _X x^",
  "_A aX x^ _X =B bb BX x^",
  "_A aX x^ _X x^ =B bA aX",
  "_A aa AX =a AX _X xY yY",
  "_A aa AX _X _a AX xB bX",
  "_A aa AX _X xY yY _a AX",
  "_A aa AX xX =X xX _B b=",
  "_A aa AX xX =x _Y yY yY",
  "_X =A a= _B bB bX xX xX",
  "_X =A aB bX x^ _x XX x^",
  "_X =A aB bb BX _b BX x^",
  "_X =A ax _B bB bB bB b^",
  "_X _A aB bX _B bX xY yy",
  "_X _x XA ax =Y yY yY yY",
  "_X xA a= =B bY yY yY yY",
  "_X xA a= _a AB bY yY yy",
  "_X xA aA a= _Y yY yY yY",
  "_X xA aA a^ _X _X xa A^",
  "_X xA aA a^ _X xa A^ =X",
  "_X xA aY _Y yY yX =B b=",
  "_X xX =A aB bX xX _a A=",
  "_X xX _Y yY _A aa AX xX",
  "_X xX xX _A aB bX _Y yy",
  "_X xX xX xX _A a= =a A^",
  "_X xX x^ =x =Y yY yY yY",
  "_X xX x^ _x =Y yY yY yY",
  "_X xY =A ax _x Xy Yx X^",
  "_X xY yA aY =B b= _Y yX",
  "_X xY yA aY yX =Y =B b=",
  "_X xY yA a^ _X xy Yy _X",
  "_X xY yY _X xy YA a^ =X",
  "_X x^ _A aB b= =B bx XX",
  "_X xx X^ _A aB bx _x X^",
  "_X xx _Y yY _A aA aY yY",
]
